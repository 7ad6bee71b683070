.timeline {
  display: grid;
  grid-template-columns: minmax(0, 1fr);
  gap: 0.5rem;
  width: min(100%, 38rem);
  margin-inline: auto;
}

.caption {
  display: flex;
  align-items: center;
  justify-content: space-between;
  gap: 0.75rem;
  padding-inline: 0.4rem;
}

.caption button { flex: none }

strong {
  font-family: var(--font-heading);
  font-size: 1.2rem;
  line-height: 1.2;
}

small {
  display: block;
  color: inherit;
  opacity: 0.8;
}

/* The small eggs shrink to fit, so that every step is always in view. */
.frames {
  display: flex;
  justify-content: center;
}

.frames button {
  flex: 0 1 48px;
  min-width: 0;
  padding: 3px min(4px, 0.6%);
  border-radius: 0.5rem;
  justify-content: center;
}

.frames button[aria-pressed="true"] {
  background: var(--paper);
  box-shadow: 0 0 0 2px var(--thread);
}

@media (width < 820px), (height < 520px) {
  .timeline { gap: 0.2rem }
  .caption p { margin: 0 }
  .caption button { height: 2.1rem; min-height: 0; padding-block: 0; font-size: 0.875rem }
  strong { font-size: 1rem }
  small { display: none }
  .frames button { flex-basis: 32px; min-height: 0 }
  .frames :global(.still) { max-height: 34px }
}
