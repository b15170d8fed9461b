form {
  display: grid;
  grid-template-columns: minmax(0, 1fr) auto;
  max-width: none;
  gap: 0.75rem;
  padding-top: 1.25rem;
  border-top: 1px solid var(--border);
}

form > button { align-self: end }

@media (max-width: 40rem) {
  form { grid-template-columns: minmax(0, 1fr) }
}
