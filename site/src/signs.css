.sign {
  display: inline-block;
  margin-inline: 1px;
  padding-inline: 0.15em;
  border-radius: 0.25em;
  background: color-mix(in oklab, goldenrod 30%, transparent);
  color: var(--foreground);
  font: 0.75em/1.5 var(--font-mono, monospace);
}
