.versions { display: grid; gap: 0.5rem; padding: 0; list-style: none }

li {
  position: relative;
  display: grid;
  gap: 0.2rem;
  padding: 0.75rem 1rem;
  border: 1px solid var(--border);
  border-radius: var(--radius);
  overflow-wrap: anywhere;
}

li:hover { background: var(--card) }
li.chosen { background: var(--card); border-color: var(--primary); box-shadow: 0 0 0 1px var(--primary) }
button { position: static; font-weight: 600; background: none }

/* The button covers its whole row. */
button::after { content: ""; position: absolute; inset: 0 }
