.paper {
  display: grid;
  grid-template-columns: minmax(0, 1fr);
  gap: 0.75rem;
  background: white;
  color: var(--foreground);
  font-size: 0.875rem;
  overflow-wrap: anywhere;
}

.paper > *, .masthead > * { margin: 0; }

.masthead {
  display: flex;
  flex-wrap: wrap;
  align-items: baseline;
  justify-content: space-between;
  gap: 0.25rem 1rem;
  padding-bottom: 0.5rem;
  border-bottom: 3px double var(--foreground);
}

h2 { font-size: 1.625rem; }

h2 small, .prepared, .small-print {
  color: var(--muted-foreground);
  font: 400 0.8125rem var(--font-sans);
}

h3 { font-size: 1.0625rem; }
.headline { font: 600 1.25rem var(--font-heading); }

.two-parts {
  display: grid;
  grid-template-columns: minmax(0, 5fr) minmax(0, 3fr);
  align-items: start;
  gap: 1.75rem;
}

.two-parts h3, .two-parts p { margin-block: 0.375rem 0.5rem; }

li { margin: 0; padding-block: 0.25rem; break-inside: avoid; }
.answerable { display: flex; align-items: baseline; justify-content: space-between; gap: 1rem; }
.blank { flex: 0 0 6rem; border-bottom: 1px solid var(--foreground); }

@media screen {
  .paper {
    padding: clamp(1rem, 5vw, 3rem);
    border-radius: 3px;
    box-shadow: 0 1px 2px #0003, 0 8px 28px #0002;
  }
}

@media screen and (width < 48rem) {
  .two-parts { grid-template-columns: minmax(0, 1fr); }
}

@media print {
  .paper { display: block; }
  .paper > :global(*) { margin-bottom: 0.75rem; }
  .paper + .paper { break-before: page; }
}
