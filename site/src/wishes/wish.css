.wish {
  display: grid;
  grid-template-columns: minmax(0, 1fr) auto;
  margin: 0.25rem -0.625rem;
  border-radius: var(--radius);
}

.wish:hover { background: var(--muted); }
.wish.wanted { background: light-dark(#edf3ec, #232d27); }

.wish > label {
  display: flex;
  align-items: start;
  gap: 0.75rem;
  padding: 0.625rem;
  cursor: pointer;
}

.wish > label input { flex: none; width: 1.25rem; height: 1.25rem; margin-top: 0.125rem; }
.wish > .link { margin-inline: 0.625rem; font-size: 0.875rem; }
strong { font-weight: 600; }
.meaning { display: block; color: var(--muted-foreground); font-size: 0.9375rem; font-weight: 400; }

.details {
  grid-column: 1 / -1;
  display: flex;
  flex-wrap: wrap;
  align-items: baseline;
  gap: 0.5rem;
  padding-inline: 2.625rem 0;
}

.details:not(:empty) { padding-bottom: 0.75rem; }
