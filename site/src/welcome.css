ol { display: grid; align-content: start; gap: 2rem; padding: 1.5rem 0; list-style: none; counter-reset: step }
li { display: grid; grid-template-columns: auto 1fr; gap: 0.25rem 1rem; counter-increment: step }
li p { margin: 0; color: var(--muted-foreground) }

li::before {
  content: counter(step);
  grid-row: span 2;
  display: grid;
  place-items: center;
  width: 2.5rem;
  height: 2.5rem;
  border-radius: 50%;
  background: var(--selected);
  color: var(--primary-text);
  font-weight: 700;
}
