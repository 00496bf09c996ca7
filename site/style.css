@import "stet/look";

@palette { color: #b8342b; gray: warm }

:root {
  --font-heading: "Iowan Old Style", "Palatino Linotype", Palatino, Georgia, serif;
  --envelope: #fbf5e6;
  --ink: #2f2a3d;
  --airmail: repeating-linear-gradient(-45deg,
    #c63d33 0 14px, var(--envelope) 14px 24px, #2f5c9e 24px 38px, var(--envelope) 38px 48px);
}

.game {
  display: grid;
  grid-template: "header" auto "stage" minmax(0, 1fr) / minmax(0, 1fr);
  height: 100dvh;
  background: var(--envelope);
  color: var(--ink);
}

.game > header {
  grid-area: header;
  display: flex;
  align-items: center;
  gap: 0.25rem;
  padding: 0.6rem 1.25rem calc(0.6rem + 7px);
  background: var(--airmail) bottom / 100% 7px no-repeat;
}

h1 {
  margin: 0 auto 0 0;
  font-size: 1.6rem;
  font-style: italic;
}

.stage {
  grid-area: stage;
  position: relative;
  background: radial-gradient(ellipse at 50% 40%, #3f7d72, #245650 55%, #173d3b);
}

.remark {
  position: absolute;
  inset: auto 0 0;
  color: var(--envelope);
  text-align: center;
}

canvas {
  display: block;
  width: 100%;
  height: 100%;
  touch-action: none;
}
