ul { display: grid; gap: 0; margin: 0; padding: 0; list-style: none; }
li { margin: 0; padding-block: 0.5rem; border-top: 1px solid var(--border); break-inside: avoid; }
.line { display: flex; align-items: baseline; gap: 0.5rem; }
.sum { margin-inline-start: auto; font-variant-numeric: tabular-nums; white-space: nowrap; }
.chosen .line { color: var(--primary-text); font-weight: 700; }
.mark { font-size: 0.8125rem; font-weight: 400; white-space: nowrap; }
small { display: block; color: var(--muted-foreground); font-size: 0.8125rem; }
