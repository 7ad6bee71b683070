.dye-row {
  display: flex;
  flex: 1;
  align-items: center;
  gap: 0.7rem;
  min-width: 0;
  padding-block: 0.3rem;
}

.dye-row :global(.blot) { width: 2rem }

.name { flex: 1 }

.dye-row :global([role="menuitem"] .blot) { width: 1.25rem }

.segmented { flex: none }

.rinsing { display: grid; justify-items: start }
