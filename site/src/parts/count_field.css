.count { display: inline-flex; align-items: center; gap: 0.375rem; white-space: nowrap; }
input { width: 4.25rem; }
