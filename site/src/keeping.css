footer {
  display: flex;
  flex-wrap: wrap;
  align-items: center;
  gap: 0.25rem 0.5rem;
  margin-top: 3rem;
  padding-top: 1rem;
  border-top: 1px solid var(--border);
}

p { flex: 1 1 20rem; max-width: none; margin: 0; font-size: 0.875rem; }
