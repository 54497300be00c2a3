textarea { min-height: 14rem; max-height: 50vh; }
p:focus { outline: none; }

/* The check is taller than the text's form, so its buttons aren't where the pointer was left. */
ul {
  display: grid;
  align-content: start;
  gap: 0;
  min-height: 19rem;
  margin: 0;
  padding: 0;
  list-style: none;
}

li {
  display: flex;
  flex-wrap: wrap;
  align-items: center;
  gap: 0.25rem 1rem;
  margin: 0;
  padding-block: 0.375rem;
  border-top: 1px solid var(--border);
}

select { flex: 0 1 16rem; width: auto; min-width: 0; }
.source { flex: 1 1 16rem; font-size: 0.9375rem; overflow-wrap: anywhere; }
.found { display: grid; min-width: 7rem; text-align: end; }
.note { flex-basis: 100%; }
.left-out :is(.source, .found) { color: var(--muted-foreground); }
.left-out strong { font-weight: 400; text-decoration: line-through; }
