.search { font-size: 1.1rem; min-height: 3rem; width: 100%; max-width: none }

.topics { display: flex; flex-wrap: wrap; gap: 0.4rem }
.topics button { flex: none; border-radius: 1rem }
.topics button[aria-pressed=true] { background: var(--primary); color: var(--primary-foreground) }

.answers {
  display: grid;
  grid-template-columns: repeat(auto-fill, minmax(min(18rem, 100%), 1fr));
  gap: 1rem;
  padding: 0;
  list-style: none;
}

.card { position: relative; display: flex; flex-direction: column; gap: 0.6rem; overflow-wrap: anywhere }
.card:hover { border-color: var(--primary) }
.card h2 { font-family: var(--font-heading); font-size: 1.25rem; line-height: 1.3 }
.card .row { --gap: 0.35rem; margin-top: auto; padding-top: 0.3rem }
.card a { color: inherit; text-decoration: none }

/* The title's link covers its whole card. */
.card a::after { content: ""; position: absolute; inset: 0 }

.excerpt { display: -webkit-box; -webkit-box-orient: vertical; -webkit-line-clamp: 3; overflow: hidden }

@media (max-width: 40rem) {
  .topics { flex-wrap: nowrap; overflow-x: auto }
}
