.entry {
  display: inline-flex;
  flex-flow: row-reverse wrap;
  align-items: baseline;
  gap: 0 0.625rem;
}

small { color: var(--muted-foreground); font-size: 0.8125rem; font-weight: 400; }
.tone-included { color: var(--primary-text); font-style: italic; }
.tone-absent { color: var(--muted-foreground); }

.tone-missing {
  padding-inline: 0.375rem;
  border-radius: 4px;
  background: var(--warning-soft);
  color: var(--warning);
  font-weight: 600;
}

/* On a phone the table's rows become cards, whose cells are narrow. */
@media screen and (width < 40rem) {
  .entry { flex-direction: column; }
}
