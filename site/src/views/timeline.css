.timeline {
  display: grid;
  grid-template-columns: minmax(0, 1fr);
  gap: 0.5rem;
  width: min(100%, 38rem);
  margin-inline: auto;
}

.caption {
  display: flex;
  align-items: center;
  justify-content: space-between;
  gap: 0.75rem;
  padding-inline: 0.4rem;
}

.caption button { flex: none }

strong {
  font-family: var(--font-heading);
  font-size: 1.2rem;
  line-height: 1.2;
}

small {
  display: block;
  color: inherit;
  opacity: 0.8;
}

/* The small eggs shrink as far as 24 pixels and then take more rows. */
.frames {
  --widest: 48px;
  display: grid;
  grid-template-columns: repeat(auto-fit, minmax(24px, 1fr));
  justify-self: center;
  width: min(100%, var(--count) * var(--widest));
}

.frames button {
  min-width: 0;
  min-height: 0;
  padding: 3px 6%;
  border-radius: 0.5rem;
  justify-content: center;
}

.frames :global(.still) {
  width: 100%;
  height: auto !important;
}

.frames button[aria-pressed="true"] {
  background: var(--paper);
  box-shadow: 0 0 0 2px var(--thread);
}

@media (forced-colors: active) {
  .frames button[aria-pressed="true"] { background: Highlight; box-shadow: 0 0 0 2px Highlight }
}
