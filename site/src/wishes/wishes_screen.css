aside { position: sticky; top: 4.5rem; }
