.retraction { --gap: 0.35rem; padding: 1rem; overflow-wrap: anywhere }
.retraction a { font-weight: 600; text-decoration: none }
.retraction a:hover { text-decoration: underline }
progress { width: 100%; margin-top: 0.35rem }
.stats { margin-bottom: 2rem }
