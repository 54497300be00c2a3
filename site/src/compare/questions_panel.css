.row { align-items: baseline; margin-bottom: 0.5rem; }
h3, p { margin: 0; }
ul { display: grid; gap: 0; margin: 0; padding: 0; list-style: none; }
li { margin: 0; padding-block: 0.5rem; border-top: 1px solid var(--border); }

form {
  display: flex;
  flex-flow: row wrap;
  align-items: center;
  gap: 0.375rem 0.5rem;
  max-width: none;
}

form p { flex: 1 1 20rem; max-width: none; }
form button { align-self: center; }
strong { color: var(--warning); }
small { flex-basis: 100%; }
.input { width: 7.5rem; }
input { min-width: 0; text-align: end; }
.pick { max-width: 100%; height: auto; white-space: normal; }
.models p { flex-basis: 100%; }
