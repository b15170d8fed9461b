.batch { overflow-wrap: anywhere }
.other { --gap: 0.35rem; margin-block: 0.75rem 0.25rem }

/* The look cuts a list's lines short, but she has to be able to read all that she ticks. */
.batch :global(small) { white-space: normal }
