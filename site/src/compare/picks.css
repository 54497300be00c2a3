.picks { display: grid; grid-template-columns: minmax(0, 1fr); align-content: start; gap: 0.625rem; }
.picks h3 { margin: 0; }
label, select { min-width: 0; max-width: 28rem; }
select { width: 100%; text-overflow: ellipsis; }
