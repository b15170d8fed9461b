main {
  display: grid;
  grid-template-columns: repeat(auto-fit, minmax(min(22rem, 100%), 1fr));
  align-content: center;
  align-items: center;
  gap: 2rem 4rem;
  max-width: 62rem;
  min-height: 100dvh;
  margin-inline: auto;
  padding: 1.5rem;
}

.logo { width: 3rem; height: 3rem; color: var(--primary-text) }
h1 { font-size: clamp(2rem, 5vw, 3.25rem); line-height: 1.05 }
.pitch > p { font-size: 1.15rem }
ol { display: grid; gap: 0.4rem; padding-inline-start: 1.25rem }
li::marker { color: var(--primary-text); font-weight: 700 }
