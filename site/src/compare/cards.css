.home-card {
  display: grid;
  grid-row: span 5;
  grid-template-rows: subgrid;
  gap: 0.75rem;
  padding: 1.25rem;
}

.home-card.best { border-color: var(--primary); box-shadow: 0 0 0 1px var(--primary); }
.home-card p, h3, dl { margin: 0; }
.title { display: grid; justify-items: start; align-content: start; gap: 0.375rem; }
h3 { font-size: 1.375rem; }

.total { font: 600 2.5rem/1.1 var(--font-heading); font-variant-numeric: lining-nums; }
.total small { color: var(--warning); font: italic 400 1.25rem var(--font-heading); }

.bar { display: flex; height: 0.875rem; overflow: hidden; border-radius: 4px; }
.bar span { flex: none; box-shadow: inset -2px 0 var(--card); }
.bar, .swatch { print-color-adjust: exact; }

.bar .unknown {
  flex: 1;
  background: repeating-linear-gradient(135deg, var(--warning-mark) 0 2px, transparent 2px 6px);
  mask-image: linear-gradient(to right, black, transparent);
}

.share-package { background: light-dark(#3d6653, #86b89f); }
.share-required { background: light-dark(#4d5a75, #9daccb); }
.share-separate { background: light-dark(#9dbba9, #4f7562); }
.share-outside { background: light-dark(#c9bda6, #857b68); }

dl { display: grid; align-content: start; gap: 0.25rem; font-size: 0.9375rem; }
dl div { display: flex; justify-content: space-between; gap: 1rem; }
dt { color: var(--muted-foreground); font-weight: 400; }
dd { margin: 0; font-variant-numeric: tabular-nums; white-space: nowrap; }

.swatch {
  display: inline-block;
  width: 0.625rem;
  height: 0.625rem;
  margin-inline-end: 0.5rem;
  border-radius: 2px;
}

.notes {
  display: grid;
  align-content: start;
  gap: 0.5rem;
  padding-top: 0.75rem;
  border-top: 1px solid var(--border);
  font-size: 0.9375rem;
}

.gaps { color: var(--warning); }
