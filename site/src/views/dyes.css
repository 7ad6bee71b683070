.dye-row {
  display: flex;
  flex: 1;
  align-items: center;
  gap: 0.7rem;
  min-width: 0;
  padding-block: 0.3rem;
}

.dye-row :global(.blot) { width: 2rem }

.name { flex: 1 }

.dye-row :global([role="menuitem"] .blot) { width: 1.25rem }

.segmented { flex: none }

.rinsing { display: grid; justify-items: start }

/* There's no room for the badge in the row, so it goes above, where the wash comes. */
@container bench (width < 35rem) {
  .dye-row {
    display: grid;
    grid-template-columns: auto minmax(0, 1fr) auto auto;
    gap: 0 0.4rem;
  }

  .badge {
    order: -1;
    grid-column: 1 / -1;
    justify-self: start;
    margin-bottom: 0.25rem;
  }

  .name small { display: block }
  .dye-row :global(button:not([role="menuitem"])) { padding-inline: 0.5rem }
}

@container bench (width < 24rem) {
  .dye-row :global(.blot) { width: 1.5rem }
  .dye-row :global(button > svg) { display: none }
}

/* Now there's no room for the buttons either, so they go under the name. */
@container bench (width < 22rem) {
  .dye-row { grid-template-columns: auto minmax(0, 1fr) auto; row-gap: 0.2rem }
  .name { grid-column: 2 / -1 }
  .name small { display: inline }
  .segmented { grid-column: 2; justify-self: start }
}
