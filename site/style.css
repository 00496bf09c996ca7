@import "stet/look";

@palette { color: #b8342b; gray: warm }

:root {
  --font-heading: "Iowan Old Style", "Palatino Linotype", Palatino, Georgia, serif;
  --envelope: #fbf5e6;
  --manila: #f1e4c6;
  --ink: #2f2a3d;
  --faded-ink: #6b5f52;
  --post-red: #b8342b;
  --airmail: repeating-linear-gradient(-45deg,
    #c63d33 0 14px, var(--envelope) 14px 24px, #2f5c9e 24px 38px, var(--envelope) 38px 48px);
}

h2, h3 { font-family: var(--font-heading) }

/* The frame */

.game {
  --remark-size: 1.15rem;
  --remark-height: 2.6em;

  display: grid;
  grid-template: "header header" auto "panel stage" minmax(0, 1fr) / 18rem minmax(0, 1fr);
  height: 100dvh;
  background: var(--envelope);
  color: var(--ink);
}

.game > header {
  grid-area: header;
  display: flex;
  align-items: center;
  gap: 0.25rem;
  padding: 0.5rem 1.25rem calc(0.5rem + 7px);
  background: var(--airmail) bottom / 100% 7px no-repeat;
}

.game > header button:not(:hover) { background: none }

h1 {
  display: flex;
  align-items: center;
  gap: 0.5rem;
  margin: 0 auto 0 0;
  font-size: 1.6rem;
  font-style: italic;
  white-space: nowrap;

  svg { width: 1.1em; height: 1.1em; color: var(--post-red) }
}

/* The parcel and its tools */

.stage {
  grid-area: stage;
  container: stage / inline-size;
  display: grid;
  grid-template: minmax(0, 1fr) auto auto / minmax(0, 1fr);
  background: radial-gradient(ellipse at 50% 38%, #44857a, #265a54 55%, #173d3b);
  color: var(--envelope);
  user-select: none;
}

canvas { width: 100%; height: 100%; touch-action: none; cursor: grab }
canvas:active { cursor: grabbing }

/* Its height is fixed, or a longer remark would resize the canvas in the middle of a drag. Each layout
   below gives its size and height, and the cap shrinks the words on a stage that's too narrow for them. */
.remark {
  --remark-cap: 4.7cqi;

  display: grid;
  place-content: center;
  height: var(--remark-height);
  margin: 0;
  padding: 0 0.75rem;
  font: italic min(var(--remark-size), var(--remark-cap)) / 1.2 var(--font-heading);
  text-align: center;
}

/* The outline sets a dark emblem off from the stage, and the margins keep the line's height. */
.name {
  white-space: nowrap;

  svg { display: inline-block; width: 1.2em; height: 1.2em; margin: -0.2em 0.15em -0.2em 0; vertical-align: -0.05em }
  path { stroke-width: 3.5; stroke-linejoin: round; paint-order: stroke }
}

.tools { display: flex; justify-content: center; gap: 0.4rem; padding: 0 0.5rem 0.9rem }

.tool {
  display: flex;
  align-items: center;
  gap: 0.4rem;
  padding: 0.55rem 0.9rem;
  border-radius: 2rem;
  background: rgb(255 255 255 / 0.11);
  white-space: nowrap;
  outline-color: white;

  &:hover:enabled { background: rgb(255 255 255 / 0.22) }
  &:disabled { opacity: 0.4 }
}

/* The docket */

.panel {
  grid-area: panel;
  display: flex;
  flex-direction: column;
  gap: 1rem;
  padding: 1.25rem;
  overflow-y: auto;
  background: var(--manila);

  h2 { margin: 0; font-size: 1.55rem }
}

.panel hgroup p, .tally dt {
  margin: 0;
  color: var(--faded-ink);
  font-size: 0.72rem;
  font-weight: 600;
  letter-spacing: 0.1em;
  text-transform: uppercase;
}

/* It fits within its line, so the canvas keeps its size when this appears. */
.helped {
  margin-left: 0.3em;
  padding: 0 0.5em;
  border-radius: 1em;
  background: var(--faded-ink);
  color: var(--envelope);
  font-size: 0.72rem;
  letter-spacing: normal;
  line-height: 1;
  text-transform: none;
}

/* The rows get lower if that's what it takes to show every snail. */
.roster {
  display: grid;
  grid-auto-rows: minmax(0, 3.2rem);
  flex: none;
  gap: 2px;
  max-height: calc(100dvh - 7.25rem - var(--control-height));
  margin: 0 -0.5rem;
  padding: 0;
  list-style: none;
}

.snail {
  position: relative;
  display: flex;
  align-items: center;
  gap: 0.7rem;
  width: 100%;
  height: 100%;
  padding: 0.3rem 0.75rem 0.3rem 0.5rem;
  border-radius: 0.6rem;

  > svg { flex: none; width: 2.6rem; height: 100%; filter: drop-shadow(0 1px 1px #6b4a2280) }
  b { font: 600 1.15rem var(--font-heading) }
  small { margin-left: auto; color: var(--faded-ink) }
  &:hover { background: #fbf5e690 }
  &[aria-pressed=true] { background: var(--envelope); box-shadow: 0 0 0 1.5px #b99c6a }
}

.teeth { fill: white; stroke: white; stroke-width: 4; stroke-dasharray: 3.4 2.267; stroke-dashoffset: 1.7 }

.sign {
  position: absolute;
  left: 2.2rem;
  bottom: 0.1rem;
  display: grid;
  padding: 2px;
  border-radius: 50%;
  background: var(--ink);
  color: white;

  svg { width: 0.8rem; height: 0.8rem; stroke-width: 4 }
}

/* This sign is a triangle, so it differs from the round one for home by more than its color. */
.cut-off .sign {
  place-content: end center;
  width: 1.5rem;
  height: 1.35rem;
  padding: 0;
  border-radius: 0;
  clip-path: polygon(50% 0, 100% 100%, 0 100%);
  background: var(--ink);
  color: #ffd62e;
  font: 800 0.95rem / 1 var(--font-sans);
}

.snail.cut-off small { color: var(--post-red); font-weight: 600 }

.tally {
  display: grid;
  grid-template-columns: 1fr 1fr;
  margin: 0;
  padding-top: 1rem;
  border-top: 1.5px dashed #c5ad80;

  dd { margin: 0; font: 600 1.5rem var(--font-heading) }
}

/* The receipt for an unwrapped parcel */

.receipt {
  display: grid;
  grid-template-columns: auto 1fr;
  align-items: center;
  gap: 0.9rem 0.5rem;
  padding: 1rem;
  border-radius: 0.3rem;
  background: var(--envelope);
  box-shadow: 0 2px 6px #6b4a2240;

  q { grid-column: 1 / -1; font: italic 1.15rem / 1.3 var(--font-heading) }
  button { grid-column: 1 / -1 }
}

.gift { font-size: 3.6rem; line-height: 1.1 }

.postmarks { display: grid; gap: 0.4rem }

.postmark {
  justify-self: center;
  margin: 0;
  padding: 0.2em 0.5em;
  border: 4px double;
  border-radius: 0.4rem;
  color: var(--post-red);
  font: 800 0.9rem var(--font-sans);
  letter-spacing: 0.06em;
  text-transform: uppercase;
  white-space: nowrap;
  rotate: -9deg;
}

.mark-delivered { color: #2f5c9e }
.unaided { color: #1c6b45; rotate: 4deg }

@media (prefers-reduced-motion: no-preference) {
  .receipt .postmark { animation: thump 0.25s 0.3s ease-in backwards }
}

@keyframes thump { from { scale: 2; opacity: 0 } }

/* Dialogs */

dialog { width: min(44rem, 100vw - 1.5rem); max-width: none; background: var(--envelope); color: var(--ink) }
dialog > header { display: flex; flex-direction: row; align-items: center }
dialog h2 { margin: 0 auto 0 0; font-size: 1.5rem }

.help {
  --column-width: 11rem;

  h3 { margin: 0; font-size: 1.15rem }
  ul { margin: 0.4rem 0 1.4rem; padding-left: 1.1rem }
  li { margin-block: 0.5rem }
}

/* The look pulls a heading's button toward the edge, which would put it under the next one. */
.postbag h2 + button { margin-inline-end: -0.5rem }

.postbag ol {
  display: grid;
  grid-template-columns: repeat(auto-fill, minmax(8.5rem, 1fr));
  gap: 0.6rem;
  margin: 0;
  padding: 0;
  list-style: none;
}

.ticket {
  display: grid;
  grid-template-rows: auto auto minmax(1.8rem, 1fr);
  place-items: center;
  gap: 0.2rem;
  width: 100%;
  height: 100%;
  padding: 0.8rem 0.25rem 0.5rem;
  border-radius: 0.5rem;
  background: var(--manila);

  b { font: 600 1rem var(--font-heading) }
  .gift { font-size: 2.4rem }
  .postmark { border-width: 3px; font-size: 0.62rem; text-align: center; white-space: normal; rotate: -4deg }
  &:hover { background: #ead8b0 }
  &[aria-current=true] { box-shadow: 0 0 0 2px #b99c6a }
}

/* Small windows

   The rules above are for a wide window. Two things change from there, each in its own section, and the
   order of those two sections doesn't matter. A limit in em or rem grows with the browser's font.

   The page goes by the window:
     Medium     Only the remark changes.
     Compact    The docket is small, and its list has stamps without names. It's always one of these:
       Upright    The docket is under the stage, as on a phone.
       Sideways   The header and the docket are beside the stage, which has the window's whole height.
       Tiny       This is added to either of them, in a window that's smaller than any phone.

   The toolbar goes by the stage, whichever of those gave it its width:
     Stacked    Each label is under its icon.
     Two rows   The stacked buttons take two rows. */

/* The page. Compact has to come after Medium, since it replaces the remark's size. */

/* Medium. Beside the docket, the stage is 47rem at most. The longest remark takes over 40rem, so it's
   made smaller, and given more height to wrap in. */
@media (max-width: 65em) {
  .game { --remark-size: 0.98rem; --remark-height: 3.1em }
}

/* Compact. Upright, that's a phone or a tablet, up to 820px wide. Sideways, it's a window that's too low
   for the header and eight named snails, which need 520px, or 26em once the font is over 20px. Or it's
   under 36em wide, where a docket of 18rem would take more than half. */
@media (orientation: portrait) and (max-width: 820px),
  (orientation: landscape) and ((max-height: max(520px, 26em)) or (max-width: 36em)) {

  /* `--unit` stands in for rem. It follows a font of over 16px only as far as `--room`, which Upright and
     Sideways set, so that there's still space for the parcel. Gaps don't grow at all, and so are in
     pixels: 9.6px and 3.2px are 0.6rem and 0.2rem at the usual font. */
  .game, .panel hgroup, .tally { --unit: min(1rem, max(16px, var(--room))) }

  .game > header button, .receipt button {
    min-height: min(var(--control-height), 2.75 * var(--unit));
    font-size: min(1em, var(--unit));
  }

  .panel h2, .tally dd { font-size: calc(1.1 * var(--unit)); line-height: 1.3 }
  .panel hgroup p, .tally dt { font-size: calc(0.6 * var(--unit)); letter-spacing: 0.04em }
  .helped { font-size: 1.2em }

  .roster { grid-column: 1 / -1; display: flex; justify-content: center; max-height: none; margin-inline: -8px }
  .roster li { flex: 0 1 calc(3.2 * var(--unit)); min-width: 0 }
  .snail { padding: 3.2px }
  .snail > svg { width: 100%; height: auto }
  .snail :is(b, small) { display: none }
  .sign { left: auto; right: 0 }

  .receipt { grid-column: 1 / -1; gap: 8px 12px; padding: 9.6px 12px }
  .receipt q { grid-area: 1 / 2; font-size: var(--unit) }
  .receipt button { grid-column: 2; padding-inline: 4px }
  .gift { justify-self: center; font-size: calc(2.6 * var(--unit)) }
  .postmark { font-size: calc(0.7 * var(--unit)) }

  /* Upright. The docket takes its height from the parcel's, so the room goes by the window's height. The
     remark keeps Medium's height. */
  @media (orientation: portrait) {
    .game {
      --room: 3vh;
      --remark-size: calc(0.98 * var(--unit));

      grid-template: "header" auto "stage" minmax(0, 1fr) "panel" auto / minmax(0, 1fr);
    }

    .game > header { gap: 0; padding-inline: 12px 4px }
    .game > header button { padding-inline: 9.6px }
    h1 { font-size: min(5.2vw, 1.5rem) }

    .panel { display: grid; grid-template-columns: 1fr auto; gap: 8px; padding: 9.6px 12px }
    .tally { grid-area: 1 / 2; gap: 12px; padding: 0; border: 0; text-align: right }

    /* These share a row, so their room goes by its width. If "Helped" wrapped, the first nudge would move
       its own button. */
    .panel hgroup, .tally { --room: 4.4vw }
  }

  /* Sideways. The docket has to fit both ways, and the remark gives the parcel all but its two lines. */
  @media (orientation: landscape) {
    .game {
      --room: min(2.8vw, 5vh);
      --remark-size: calc(0.85 * var(--unit));
      --remark-height: 2.4em;

      grid-template: "header stage" auto "panel stage" minmax(0, 1fr) / min(17 * var(--unit), 55%) minmax(0, 1fr);
    }

    .game > header { gap: 0; padding-inline: 12px 0 }
    .game > header :is(h1 svg, span) { display: none }
    .game > header button { padding-inline: 8px }
    h1 { font-size: var(--unit); white-space: normal }
    .panel { gap: 8px; padding: 12px }
  }

  /* Tiny, as a desktop's window is at 400% zoom. The docket scrolls, so its button comes before the thanks.
     This has to come after Compact's own rules for the receipt, which it replaces. */
  @media (max-width: 540px) and (max-height: 500px) {
    .receipt button { grid-area: 1 / 1 / 2 / -1 }
    .receipt q { grid-area: 3 / 1 / 4 / -1 }
    @media (orientation: portrait) { .panel { max-height: 40dvh } }
  }
}

/* The toolbar. Two rows has to come after Stacked, which it builds on. */

/* Stacked. Eight buttons with their labels beside them take about 52rem, and more in a wider typeface. */
@container stage (max-width: 57rem) {
  .tools { gap: 0.2rem; padding: 0 0.25rem 0.5rem }

  /* There's room for a label of two lines, so one that wraps doesn't resize the canvas. */
  .tool {
    display: grid;
    grid-template-rows: auto 1fr;
    place-items: center;
    flex: 0 1 5rem;
    gap: 0;
    height: 3.2rem;
    padding: 0.35rem 0.1rem 0.1rem;
    border-radius: 0.6rem;
    font-size: 0.68rem;
    line-height: 1.1;
    text-align: center;
    white-space: normal;
  }

  .tool svg { width: 1.1rem; height: 1.1rem }
}

/* Two rows. Eight stacked buttons would each have about 2rem, which is too little for their labels. Seven
   take two rows as well, so the canvas keeps its size. */
@container stage (max-width: 18rem) {
  .tools { flex-wrap: wrap }
  .tool { flex: 0 1 calc(25% - 0.2rem); height: 2.5rem; font-size: min(0.68rem, 4.8cqi); white-space: nowrap }

  /* The remark gets three lines. This is set on the remark itself, so it wins over any page's setting. */
  .remark { --remark-height: 3.7em; --remark-cap: 6cqi }
}

/* High contrast */

@media (forced-colors: active) {
  /* The look gives a button that's on the theme's highlight, and stops the browser from replacing its
     colors. So none of ours may show there, whichever rule sets them. */
  button:is([aria-pressed=true], [aria-current=true]) {
    background: Highlight !important;
    box-shadow: none !important;

    &, b, small { color: HighlightText !important }
  }

  .snail .sign { forced-color-adjust: none; background: CanvasText; color: Canvas }

  /* The theme has its own color for these. */
  button:disabled { opacity: 1 !important }
}
