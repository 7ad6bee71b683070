header {
  display: flex;
  align-items: center;
  justify-content: space-between;
}

.starters,
.choices {
  display: grid;
  grid-template-columns: repeat(4, minmax(0, 1fr));
  gap: 0.5rem;
}

.choices .tile {
  flex-direction: row;
  justify-content: start;
  gap: 0.6rem;
  min-height: 3.4rem;
  padding-inline: 0.7rem;
  text-align: start;
}

.shell-size {
  aspect-ratio: 0.76;
  border-radius: 50% / 58% 58% 42% 42%;
  background: radial-gradient(circle at 38% 32%, #fffaf0, #cdb999);
  box-shadow: 0 0 0 1px rgb(90 60 20 / 0.25);
  forced-color-adjust: none;
}

svg {
  width: 1.4rem;
  height: 1.9rem;
  fill: none;
  stroke: currentColor;
  stroke-linecap: round;
}
