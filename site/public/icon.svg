<svg xmlns="http://www.w3.org/2000/svg" viewBox="0 0 32 32" fill="none" stroke-linecap="round">
  <rect width="32" height="32" rx="7" fill="#265a54"/>
  <path d="M5 24h16q4 0 4-6" stroke="#fff0cf" stroke-width="4.5"/>
  <path d="M24 17l-1-7M26 17l2-6" stroke="#fff0cf" stroke-width="1.5"/>
  <circle cx="13" cy="15.5" r="7.5" fill="#dd3640"/>
  <path d="M13 16a2 2 0 1 0-3.5 1 4.5 4.5 0 0 0 8-3" stroke="#7c1a20" stroke-width="1.5"/>
</svg>
