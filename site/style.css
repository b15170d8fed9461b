@import "stet/look";

/* Blue ink on warm paper. Red is kept for advice that has been taken back. */
@palette { color: #34479b; gray: warm }

:root {
  --font-heading: Charter, "Bitstream Charter", "Iowan Old Style", "Sitka Text", Cambria, Georgia, serif;
  --font-size: 0.9375rem;
}

.sign-in { width: 100%; max-width: 24rem; margin-inline: auto }
.signed-out { visibility: hidden }
.sign-in-again { width: 26rem; border: 0; background: none; box-shadow: none }
.sign-in-again[open] { display: grid; gap: 1rem }
.sign-in-again > .row { order: -1 }
.sign-in-again::backdrop { background: var(--background) }
fieldset[name=code] { display: contents }

/* A main column with a narrow one beside it, which goes below when there's no room. */
.with-aside { display: grid; grid-template-columns: minmax(0, 1fr); gap: 2rem; align-items: start }

@media (min-width: 72rem) {
  .with-aside { grid-template-columns: minmax(0, 1fr) 20rem }
}

/* An alert whose buttons follow its sentence, on the same line if they fit. */
.notice { display: flex; flex-wrap: wrap; align-items: center; gap: 0.5rem }
.notice > p { flex: 1 1 16rem; overflow-wrap: anywhere }

/* A maintainer's correction looks like an erratum slip, wherever it's shown. */
.correction {
  --gap: 0.6rem;
  padding: 0.9rem 1.1rem;
  border-inline-start: 3px solid var(--destructive);
  border-radius: 0 var(--radius) var(--radius) 0;
  background: color-mix(in oklab, var(--destructive) 7%, var(--card));
}

/* The cards space their own contents. */
article p { margin-block: 0 }

.brand { line-height: 1.15; text-wrap: balance }
.shell nav .badge.danger { background: var(--destructive); color: var(--background); font-weight: 600 }
.correction code { background: color-mix(in oklab, currentColor 8%, transparent) }

/* A long link or title breaks inside its cell, so that the last columns stay in view. */
td.wraps { min-width: 9rem; white-space: normal; overflow-wrap: anywhere }
