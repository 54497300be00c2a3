.other-seller {
  display: flex;
  flex-wrap: wrap;
  align-items: center;
  gap: 0.25rem 0.5rem;
  padding-inline-end: 0.625rem;
}

.input { width: 7.5rem; }
input { min-width: 0; text-align: end; font-variant-numeric: tabular-nums; }
small { flex-basis: 100%; }
