@import "stet/look";

/* This has whatever changes with the size of the window or the panel, for every view. */
@import "./layouts.css";

@palette { color: #b3261e; gray: warm }

:root {
  --font-heading: "Iowan Old Style", "Palatino Linotype", Palatino, Georgia, serif;
  --paper: light-dark(#fffcf5, #1f1a17);
  --linen: light-dark(#e3d3b6, #352a23);
  --linen-lit: light-dark(#faf3e3, #6b5948);
  --thread: light-dark(#b3261e, #e0685c);
  --edge: light-dark(#e6dac3, #41372f);
  --chosen: light-dark(#fbeee2, #3a2822);
}

body { background: var(--paper) }

/* The lower edge is a row of stitched teeth. */
.masthead {
  display: flex;
  align-items: center;
  justify-content: space-between;
  gap: 1rem;
  padding: 0.6rem 1.25rem calc(0.6rem + 7px);
  background: conic-gradient(from 135deg at 50% 0, var(--thread) 90deg, transparent 0) bottom / 14px 7px repeat-x;
}

.masthead hgroup {
  display: flex;
  flex-flow: row wrap;
  align-items: baseline;
  gap: 0 1rem;
}

h1 { font-size: 1.55rem }

h2 { font-size: 1.15rem }

.tools { display: flex }

.bench {
  display: flex;
  flex-direction: column;
}

.sheet {
  position: relative;
  display: flex;
  flex: 1;
  flex-direction: column;
  gap: 1.25rem;
  min-height: 0;
  padding: 1.1rem 1.5rem 1.5rem;
  overflow-y: auto;
}

.sheet > section {
  display: grid;
  grid-template-columns: minmax(0, 1fr);
  gap: 0.55rem;
}

.sheet :is(h2, p) { margin: 0 }

.still {
  display: block;
  flex: none;
  max-width: 100%;
  aspect-ratio: 0.8;
  object-fit: contain;
}

/* A button that's one of several choices. */
.tile {
  display: flex;
  flex-direction: column;
  gap: 0.25rem;
  height: auto;
  padding: 0.5rem 0.25rem;
  border: 1px solid var(--edge);
  background: none;
  box-shadow: none;
  white-space: normal;
  line-height: 1.2;
}

.tile small {
  display: block;
  font-weight: normal;
}

.tile:hover { background: var(--chosen) }

.tile[aria-pressed="true"] {
  border-color: var(--thread);
  background: var(--chosen);
  box-shadow: 0 0 0 1px var(--thread);
  color: inherit;
}

.bench > [role="tablist"] {
  flex: none;
  margin: 0;
  padding: 0.25rem 1.5rem 0;
  counter-reset: tab;
}

.bench [role="tab"] { font-size: 1rem }

/* The tabs are numbered in the order that the work is done. */
.bench [role="tab"]::before {
  counter-increment: tab;
  content: counter(tab) / "";
  color: var(--thread);
  font-family: var(--font-heading);
  font-weight: bold;
}

/* The rows of both sortable lists. */
:is(.bands, .dye-list) {
  display: grid;
  grid-template-columns: minmax(0, 1fr);
  gap: 2px;
}

:is(.bands, .dye-list) > li {
  min-height: 0;
  padding: 2px 0.5rem 2px 0;
  border: 1px solid transparent;
  border-radius: var(--radius);
  background: var(--paper);
  box-shadow: none;
}

.bands > li:has(.band[aria-pressed="true"]) {
  border-color: var(--thread);
  background: var(--chosen);
}

.note {
  display: grid;
  justify-items: start;
  gap: 0.2rem;
  padding: 0.6rem 0.85rem;
  border-radius: var(--radius);
  background: light-dark(#fcf0cf, #3d3118);
  font-size: 0.875rem;
}

.note button {
  height: auto;
  min-height: 1.75rem;
  padding-block: 0.25rem;
  white-space: normal;
  line-height: 1.25;
  text-align: start;
}

.note ul {
  margin: 0;
  padding: 0;
  list-style: none;
}

/* Whatever is chosen keeps its own colors when the rest are forced, so it has to take the theme's. */
@media (forced-colors: active) {
  .tile[aria-pressed="true"] {
    border-color: Highlight;
    background: Canvas;
    box-shadow: 0 0 0 3px Highlight;
    color: CanvasText;
  }

  .bench [role="tab"]::before { color: inherit }

  /* The tabs get padding of their own, which takes the place of the gap. */
  .bench > [role="tablist"] { gap: 0 }
}

@media print {
  :root { color-scheme: light }
  body { background: none }
}
