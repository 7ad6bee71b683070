.bath {
  display: flex;
  flex: 1;
  align-items: center;
  gap: 0.7rem;
  min-width: 0;
  padding-block: 0.3rem;
}

.bath :global(.blot) { width: 2rem }

.name { flex: 1 }

select { width: 8.2rem }

@media (width < 560px) {
  .bath { flex-wrap: wrap }
  .name small { display: block }
}
