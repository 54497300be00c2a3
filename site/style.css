@import "stet/look";

@palette { color: #3d6653; gray: warm }

:root {
  --font-size: 16px;
  --font-heading: "Iowan Old Style", "Palatino Linotype", Palatino, Georgia, "Liberation Serif", serif;
  --radius: 10px;
  --paper: light-dark(#f8f5ee, #0f0e0c);
}

body, .shell { background: var(--paper); }

h1, h2, h3 {
  font-family: var(--font-heading);
  font-weight: 600;
  letter-spacing: 0;
  overflow-wrap: anywhere;
}

h1 { font-size: 2.125rem; }
h2 { font-size: 1.375rem; }
h3 { font-size: 1.1875rem; }
.brand { font-family: var(--font-heading); font-size: 1.125rem; }
dialog.large { width: min(58rem, 100vw - 1.5rem); max-width: none; }
dialog.large form { max-width: none; }
dialog footer .danger { flex: 1 1 14rem; align-self: center; margin: 0; }

/* A sheet of paper on the desk, which most of the page is made of. */
.panel {
  padding: 1rem 1.25rem;
  border: 1px solid var(--border);
  border-radius: calc(var(--radius) + 2px);
  background: var(--card);
  overflow-wrap: anywhere;
}

.panel > h2, .panel > h3, .panel > p { margin-block: 0 0.625rem; }

.per-home {
  display: grid;
  grid-template-columns: repeat(auto-fit, minmax(min(17rem, 100%), 1fr));
  gap: 1rem;
}

.with-aside {
  display: grid;
  grid-template-columns: minmax(0, 1fr) 21rem;
  align-items: start;
  gap: 1.5rem;
}

@media (width < 56rem) {
  .with-aside { grid-template-columns: minmax(0, 1fr); }
}

main:focus { outline: none; }
#questions { scroll-margin-top: 4.5rem; }
#screen { scroll-margin-top: 100vh; }

.step-number {
  display: inline-grid;
  place-items: center;
  width: 1.375rem;
  height: 1.375rem;
  border: 1px solid var(--input);
  border-radius: 50%;
  font-size: 0.75rem;
}

[aria-current] > .step-number {
  border-color: var(--primary);
  background: var(--primary);
  color: var(--primary-foreground);
}

/* These restyle extra/data_table, whose elements a view's own style sheet can't reach. */
.itemized, .itemized :is(table, tr, th, td) { background: none; }
.itemized table { table-layout: fixed; }
.itemized th:first-child { width: 31%; }
.itemized th:first-child:nth-last-child(2) { width: 55%; }
.itemized td:first-child .entry { flex-direction: row; }

.itemized th {
  color: var(--foreground);
  font: 600 1.0625rem var(--font-heading);
  white-space: normal;
}

.itemized tbody tr:last-child td {
  border-top: 2px solid var(--foreground);
  border-bottom: 0;
  font-size: 1.0625rem;
  font-weight: 700;
}

/* With many homes the table scrolls, since a narrower column would break an amount in two. */
@media screen and (width > 48rem) {
  .panel > .itemized table { min-width: calc(var(--homes) * 10.5rem); }
}

@media screen and (width < 40rem) {
  h1 { font-size: 1.75rem; }
  .itemized tbody tr:last-child td:not(:first-child) { border-top: 0; }
}

.paper .itemized { font-size: 0.8125rem; }
.paper .itemized td { height: auto; padding-block: 0.25rem; }
.paper .itemized tbody tr:last-child td { font-size: 0.875rem; }
.paper .itemized small { font-size: 0.6875rem; }

@page { margin: 0.6in; }

@media print {
  .screen-only, .shell > header { display: none !important; }
  html, body, .shell { background: none; }
}
