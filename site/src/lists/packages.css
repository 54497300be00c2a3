.package {
  display: grid;
  gap: 0.375rem;
  padding-block: 0.75rem 1rem;
  border-top: 1px solid var(--border);
}

.package p, .package button { margin: 0; font-size: 0.875rem; }
h4 { display: flex; justify-content: space-between; gap: 1rem; margin: 0; font-size: 1rem; }
.price { white-space: nowrap; }
