.heading { margin-block: 0.5rem 1.25rem; align-items: baseline; }
.heading h2 { font-size: 1.5rem; }
