header {
  display: flex;
  align-items: start;
  justify-content: space-between;
  gap: 1rem;
}

.steps {
  margin: 0;
  padding: 0;
  list-style: none;
}

.step {
  position: relative;
  display: flex;
  align-items: start;
  gap: 13px 1.1rem;
  margin: 0;
  padding: 0.75rem 0.5rem;
  border-top: 1px solid var(--edge);
  break-inside: avoid;
}

.step.current { background: var(--chosen) }

.pictures {
  width: auto;
  padding: 0;
  display: grid;
  grid-template-columns: auto auto;
  flex: none;
  gap: 0.4rem;
}

/* Seen from an end, the egg leaves the top and bottom of its picture empty. */
.pictures > :global(.still:nth-child(n + 3)) { margin-block: -13px }

.words {
  display: grid;
  gap: 0.3rem;
  font-size: 0.875rem;
}

h3 { font-size: 1.05rem }

.words > * { margin: 0 }

.count {
  margin-inline-end: 0.2rem;
  color: var(--thread);
  font-family: var(--font-heading);
}

ul {
  margin: 0;
  padding-inline-start: 1.1rem;
  list-style: disc;
}

ul li { margin: 0 }

.key {
  display: flex;
  align-items: center;
  gap: 0.35rem;
  color: var(--muted-foreground);
  font-size: 0.8rem;
}

.key :global(.blot) { width: 0.9rem }

.key :global(.blot:not(:first-child)) { margin-inline-start: 0.6rem }

@media (forced-colors: active) {
  .step.current { outline: 3px solid Highlight; outline-offset: -3px }
}
