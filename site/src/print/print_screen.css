.person { max-width: 22rem; }
.sheets { background: none; }

@media screen {
  .sheets {
    display: grid;
    grid-template-columns: minmax(0, 51rem);
    justify-content: center;
    gap: 2rem;
    margin-top: 2rem;
  }
}
