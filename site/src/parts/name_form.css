form {
  display: grid;
  grid-template-columns: minmax(0, 1fr) auto;
  align-items: end;
  gap: 0.25rem 0.5rem;
  max-width: none;
  padding-block: 0.75rem 0.25rem;
  border-top: 1px solid var(--border);
}

button { align-self: end; }
small { grid-column: 1 / -1; }
