h1, li { overflow-wrap: anywhere }
.reading { max-width: 48rem }
.timeline { padding: 0; list-style: none }

li {
  position: relative;
  display: grid;
  grid-template-columns: minmax(0, 1fr);
  gap: 0.3rem;
  margin: 0;
  margin-inline-start: 0.4rem;
  padding-block: 0 1.5rem;
  padding-inline-start: 1.4rem;
  border-inline-start: 2px solid var(--border);
}

li:last-child { border-color: transparent }

/* Each event is a dot on the line. */
li::before {
  content: "";
  position: absolute;
  top: 0.3rem;
  inset-inline-start: calc(-0.4rem - 1px);
  width: 0.8rem;
  height: 0.8rem;
  border-radius: 50%;
  background: var(--primary);
  box-shadow: 0 0 0 0.35rem var(--background);
}

.follow-up::before { background: var(--success) }
.cover::before { background: var(--muted-foreground) }
details { border: 0 }
.summary { margin: 0; font-weight: 500 }
.struck { text-decoration: line-through }
summary { width: fit-content; padding-block: 0.25rem; color: var(--muted-foreground); font-weight: 400 }
.settled { border-color: var(--border); background: var(--muted) }
.reason { margin: 0 }
