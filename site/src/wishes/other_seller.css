.other-seller {
  display: flex;
  flex-wrap: wrap;
  align-items: center;
  gap: 0.25rem 0.5rem;
  padding-inline-end: 0.625rem;
}

.other-seller :global(.input) { width: 7.5rem; }
.other-seller :global(small) { flex-basis: 100%; }
