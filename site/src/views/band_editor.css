section {
  padding-top: 0.8rem;
  border-top: 1px solid var(--edge);
  margin-top: -0.5rem;
}

.line {
  display: flex;
  flex-wrap: wrap;
  align-items: center;
  justify-content: space-between;
  gap: 0.4rem 0.75rem;
}

.segmented {
  flex-wrap: wrap;
  max-width: 100%;
}

.segmented svg {
  width: 24px;
  height: 12px;
  fill: none;
  stroke: currentColor;
}

.sliders {
  display: grid;
  grid-template-columns: 4rem minmax(0, 1fr) 6.6rem;
  align-items: center;
  gap: 0.3rem 0.6rem;
  font-size: 0.875rem;
}

output { font-variant-numeric: tabular-nums }
