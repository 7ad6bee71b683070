.bath {
  display: flex;
  flex: 1;
  align-items: center;
  gap: 0.7rem;
  min-width: 0;
  padding-block: 0.3rem;
}

.bath :global(.blot) { width: 2rem }

.name { flex: 1 }

.bath :global([role="menuitem"] .blot) { width: 1.25rem }

@container bench (width < 32rem) {
  .bath { gap: 0.4rem }
  .badge :global(svg) { display: none }
  .name small { display: block }
}
