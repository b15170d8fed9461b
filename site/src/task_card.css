.task { overflow-wrap: anywhere }
.slip { --gap: 0.5rem }
h2 { font-family: var(--font-sans); font-size: 1.05rem }
h2 :global(a) { color: inherit; text-decoration: none }
h2 :global(a:hover) { text-decoration: underline }
.source small { display: block }
.source a { color: inherit; font-weight: 500 }
.fixed { width: fit-content; font-size: 0.9em }
