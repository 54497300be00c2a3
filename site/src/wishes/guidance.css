.starting-points {
  display: grid;
  grid-template-columns: repeat(auto-fit, minmax(9.5rem, 1fr));
  gap: 0.75rem;
  margin-bottom: 1.5rem;
}

.starting-points button {
  display: grid;
  place-content: start;
  gap: 0.125rem;
  padding: 0.75rem 1rem;
  border: 1px solid var(--border);
  border-radius: var(--radius);
  background: var(--card);
  text-align: start;
  white-space: normal;
}

.starting-points button:hover { border-color: var(--primary); }

.starting-points [aria-pressed="true"] {
  border-color: var(--primary);
  box-shadow: 0 0 0 1px var(--primary);
}

.starting-points strong { font: 600 1.125rem var(--font-heading); }
.starting-points small { color: var(--muted-foreground); }

.running {
  display: grid;
  grid-template-columns: minmax(0, 1fr) auto;
  gap: 0.25rem 0.75rem;
  padding-block: 0.625rem;
  border-top: 1px solid var(--border);
}

.running strong { font-variant-numeric: tabular-nums; }
.running div { grid-column: 1 / -1; }
.reminder { font-size: 0.9375rem; }
