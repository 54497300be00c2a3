.facts { display: flex; flex-wrap: wrap; gap: 0.75rem; }
.facts label { flex: 2 1 14rem; min-width: 0; }
.facts label:is(:nth-child(2), :nth-child(3)) { flex: 1 1 9rem; }
.facts label:nth-child(4) { flex-basis: 20rem; }
.hint { max-width: none; margin-block: -0.25rem; }
.contents { columns: 15rem; column-gap: 1.5rem; }
fieldset { break-inside: avoid; gap: 0.25rem; margin-bottom: 1rem; }
legend { font-weight: 600; }
.choice { display: flex; flex-wrap: wrap; align-items: center; gap: 0.125rem 0.75rem; }

.allowance {
  display: flex;
  flex: 1 0 100%;
  flex-wrap: wrap;
  align-items: center;
  gap: 0.125rem 0.5rem;
  box-sizing: border-box;
  padding: 0 0 0.25rem 1.5rem;
  font-size: 0.875rem;
}

.allowance .input { width: 6rem; }
.allowance input { min-width: 0; text-align: end; }
