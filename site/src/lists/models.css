.models { display: grid; gap: 0.375rem; padding: 0 0 0.75rem 1rem; font-size: 0.9375rem; }
.model { display: flex; flex-wrap: wrap; align-items: baseline; gap: 0 0.75rem; }
.name { flex: 1 1 5rem; }
.price { font-variant-numeric: tabular-nums; white-space: nowrap; }
button { font-size: 0.875rem; }
.add { justify-self: start; }
