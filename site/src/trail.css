ol { display: flex; flex-wrap: wrap; row-gap: 1rem; margin: 0; padding: 0; list-style: none }

li {
  position: relative;
  display: grid;
  align-content: start;
  justify-items: start;
  width: 9rem;
  margin: 0;
  padding: 1.25rem 0.75rem 0 0;
  overflow-wrap: anywhere;
}

li > span { font-weight: 550 }
small { color: var(--muted-foreground) }

/* The stop, and the path to the next one. */
li::before, li:not(:last-child)::after { content: ""; position: absolute }
li::before { top: 0; left: 0; width: 14px; height: 14px; border: 3px solid var(--primary-text); border-radius: 50% }
li::after { top: 6px; left: 19px; right: 5px; border-top: 2px dotted var(--input) }

@media (max-width: 40rem) {
  ol { flex-direction: column; row-gap: 0 }
  li { width: auto; padding: 0 0 0.6rem 1.6rem }
  li::before { top: 4px }
  li::after { inset: 22px auto 0 6px; border-top: 0; border-left: 2px dotted var(--input) }
}
