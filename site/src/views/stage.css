.stage {
  position: relative;
  display: flex;
  flex-direction: column;
  min-width: 0;
  padding: 1.25rem 1rem 0.75rem;
  overflow-y: auto;
  background: radial-gradient(ellipse 75% 65% at 50% 40%, var(--linen-lit), var(--linen));
}

/* At its least, this leaves the egg itself 120 pixels tall. */
.stand {
  position: relative;
  flex: 1 0 125px;
  margin-bottom: 1.25rem;
  container-type: size;
  display: grid;
  place-items: center;
}

/* The egg is centered, unless it has to move left to stay clear of the button in the corner. */
.stand::before,
canvas {
  --corner: 6.75rem;
  --egg-height: min(100cqh, (100cqw - var(--corner)) / 0.8, 760px);
  grid-area: 1 / 1;
  margin-right: max(0px, var(--egg-height) * 0.8 + 2 * var(--corner) - 100cqw);
}

/* Where there's height to spare, it moves down instead. */
@container (aspect-ratio < 1.4) and (height >= 10rem) {
  .stand::before,
  canvas {
    --corner: 2rem;
    --egg-height: min(100cqh - var(--corner), 115cqw, 760px);
    margin: max(0px, var(--egg-height) + 2 * var(--corner) - 100cqh) 0 0;
  }
}

/* The egg's shadow. */
.stand::before {
  content: "";
  width: calc(var(--egg-height) * 0.72);
  height: calc(var(--egg-height) * 0.11);
  translate: 6% calc(var(--egg-height) * 0.485);
  background: radial-gradient(closest-side, rgb(45 25 8 / 0.5), rgb(45 25 8 / 0.18) 55%, transparent);
}

canvas {
  position: relative;
  height: var(--egg-height);
  width: calc(var(--egg-height) * 0.8);
  border-radius: 1rem;
  cursor: grab;
  touch-action: none;
}

canvas.held { cursor: grabbing }

.spin {
  position: absolute;
  top: 0.75rem;
  right: 0.75rem;
}
