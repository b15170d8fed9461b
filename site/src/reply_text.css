.reply-text { display: grid; grid-template-columns: minmax(0, 1fr); gap: 0.75rem; line-height: 1.6 }
p { white-space: pre-wrap; overflow-wrap: anywhere }
.code { border: 1px solid var(--border); border-radius: var(--radius); background: var(--muted); overflow: hidden }
.code > small { display: block; padding: 0.375rem 0.75rem 0; overflow-wrap: anywhere }
