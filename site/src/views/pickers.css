.motifs {
  display: grid;
  grid-template-columns: repeat(15, minmax(0, 1fr));
  gap: 3px;
}

.motifs .tile {
  min-width: 0;
  min-height: 0;
  padding: 3px;
  aspect-ratio: 1;
}

svg {
  width: 100%;
  height: auto;
  stroke-linecap: round;
  stroke-linejoin: round;
}

.figure-main { color: var(--thread) }

.figure-accent { color: #e0a010 }

polygon { fill: currentColor }

polygon.outlined {
  stroke: var(--paper);
  stroke-width: 0.05;
}

polyline {
  fill: none;
  stroke: currentColor;
  stroke-width: 0.09;
}

.dyes {
  display: grid;
  grid-template-columns: 4rem repeat(12, minmax(0, 2.3rem));
  align-items: center;
  font-size: 0.875rem;
}

.dyes button {
  min-width: 0;
  min-height: 0;
  padding: 3px;
  border-radius: 50%;
  justify-self: center;
}

.dyes button[aria-pressed="true"] {
  background: none;
  box-shadow: 0 0 0 2px var(--foreground);
}

.blot {
  display: block;
  flex: none;
  width: 1.4rem;
  aspect-ratio: 1;
  border-radius: 50%;
  box-shadow: inset 0 0 0 1px rgb(128 110 90 / 0.45);
  print-color-adjust: exact;
  forced-color-adjust: none;
}

@media (forced-colors: active) {
  .blot { box-shadow: inset 0 0 0 1px CanvasText }
  .dyes button { border: none }
  .dyes button[aria-pressed="true"] { box-shadow: 0 0 0 3px Highlight }
}
