header {
  display: flex;
  flex-wrap: wrap;
  align-items: center;
  gap: 0.4rem;
}

header label { margin-inline-end: auto }

.band {
  display: grid;
  flex: 1;
  grid-template-columns: 7rem 168px minmax(0, 1fr);
  grid-auto-flow: column;
  align-items: center;
  gap: 0.6rem;
  padding: 0;
  font-size: 0.85rem;
  text-align: start;
}

canvas {
  width: 100%;
  height: 28px;
  border-radius: 4px;
  box-shadow: 0 0 0 1px var(--edge);
  object-fit: cover;
}

.contents {
  color: var(--muted-foreground);
  font-size: 0.8rem;
  line-height: 1.15;
  white-space: normal;
}

@media (forced-colors: active) {
  .contents { color: inherit }
}
