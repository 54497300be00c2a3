.item {
  display: flex;
  flex-wrap: wrap;
  align-items: center;
  gap: 0.375rem 1rem;
  padding-block: 0.5rem;
  border-top: 1px solid var(--border);
}

.item > :first-child { flex: 1 1 13rem; }
.item small { display: block; }
.item .link { margin-inline-start: 0.75rem; font-size: 0.875rem; }
.requirement { width: fit-content; padding-block: 0.25rem; font-size: 0.875rem; font-weight: 400; }
.badge { margin-inline-start: 0.5rem; font-size: 0.8125rem; }
.gap .label { font-weight: 600; }
