.hero { display: grid; justify-items: center; gap: 1rem; text-align: center; }
.hero h1 { margin: 0; font-size: clamp(2rem, 4vw, 2.875rem); line-height: 1.1; text-wrap: balance; }

.hero p {
  max-width: 44rem;
  margin: 0;
  color: var(--muted-foreground);
  font-size: 1.125rem;
  text-wrap: balance;
}

.hero .row { justify-content: center; }
.hero button { min-height: 2.75rem; padding-inline: 1.25rem; }

figure { margin: 1.5rem 0; }

figcaption {
  margin-bottom: 0.625rem;
  color: var(--muted-foreground);
  font: italic 1.0625rem var(--font-heading);
}

.promises h2 { margin-bottom: 0.25rem; font-size: 1.1875rem; }
.promises p { margin: 0; color: var(--muted-foreground); }

.banner {
  display: flex;
  flex-wrap: wrap;
  align-items: center;
  justify-content: space-between;
  gap: 0.5rem 1rem;
  margin-bottom: 1.5rem;
  padding: 0.5rem 0.5rem 0.5rem 1rem;
  border: 1px dashed var(--input);
  border-radius: var(--radius);
  font-size: 0.9375rem;
}
