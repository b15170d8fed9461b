form {
  display: grid;
  grid-template-columns: minmax(0, 1fr) auto;
  max-width: none;
  gap: 0.75rem;
  padding-top: 1.25rem;
  border-top: 1px solid var(--border);
}

form > button { align-self: end }
#reference-hint { grid-column: 1 / -1; grid-row: 2; margin-top: -0.25rem }

@media (max-width: 40rem) {
  form { grid-template-columns: minmax(0, 1fr) }
}
