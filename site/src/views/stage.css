.stage {
  position: relative;
  display: flex;
  flex-direction: column;
  min-width: 0;
  padding: 1.25rem 1rem 0.75rem;
  background: radial-gradient(ellipse 75% 65% at 50% 40%, var(--linen-lit), var(--linen));
}

.stand {
  position: relative;
  flex: 1;
  min-height: 0;
  margin-bottom: 1.25rem;
  container-type: size;
  display: grid;
  place-items: center;
}

.stand::before,
canvas {
  --egg-height: min(100cqh, 115cqw, 760px);
  grid-area: 1 / 1;
}

/* The egg's shadow. */
.stand::before {
  content: "";
  width: calc(var(--egg-height) * 0.72);
  height: calc(var(--egg-height) * 0.11);
  translate: 6% calc(var(--egg-height) * 0.485);
  background: radial-gradient(closest-side, rgb(45 25 8 / 0.5), rgb(45 25 8 / 0.18) 55%, transparent);
}

canvas {
  position: relative;
  height: var(--egg-height);
  width: calc(var(--egg-height) * 0.8);
  border-radius: 1rem;
  cursor: grab;
  touch-action: none;
}

canvas.held { cursor: grabbing }

.spin {
  position: absolute;
  top: 0.75rem;
  right: 0.75rem;
}

@media (width < 820px), (height < 520px) {
  .stage { padding: 0.6rem 0.5rem 0.4rem }
  .stand { margin-bottom: 0.3rem }
  .spin { top: 0.3rem; right: 0.3rem }
}
