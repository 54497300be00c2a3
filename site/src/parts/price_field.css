.price-field {
  display: grid;
  grid-template-columns: minmax(0, 7.5rem) minmax(0, 9rem);
  gap: 0.25rem 0.5rem;
}

.price-field :global(small) { grid-column: 1 / -1; }

select {
  min-width: 0;
  border-color: transparent;
  background-color: transparent;
  box-shadow: none;
  color: var(--muted-foreground);
  font-size: 0.875rem;
}

select:hover { border-color: var(--input); }
.kind-starting, .kind-not_offered { background-color: var(--warning-soft); color: var(--warning); }
