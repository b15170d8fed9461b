.batch { overflow-wrap: anywhere }
.other { --gap: 0.35rem; margin-block: 0.75rem 0.25rem }
