@import "stet/look";

/* Ink on warm paper, so that the two options have the only strong colors. */
@palette { color: #7a2e3b; gray: warm; buttons: ink }

:root {
  --font-heading: "Iowan Old Style", "Palatino Linotype", Palatino, Georgia, "Liberation Serif", serif;
  --font-size: 15px;
}

h1, h2, h3 { font-family: var(--font-heading); letter-spacing: -0.01em; overflow-wrap: anywhere }
h1 { font-size: clamp(1.75rem, 4vw, 2.25rem); line-height: 1.15 }
h2 { font-size: 1.375rem }
.brand { font: 700 1.125rem var(--font-heading) }
.me { display: flex; align-items: center; gap: 0.5rem; color: inherit; text-decoration: none }
.stack > * { margin-block: 0 }
.narrow-form { max-width: 34rem }
.proposal-form { max-width: 56rem }

/* What the writers wrote is set like a manuscript, with their own line breaks. */
.prose { font: 1.0625rem/1.5 var(--font-heading); white-space: pre-wrap; overflow-wrap: anywhere }
.background { max-width: 46rem }
textarea.prose { min-height: 6rem }
.remark { display: grid; gap: 0.125rem; padding-inline-start: 0.875rem; border-inline-start: 2px solid var(--border) }
.remark .prose { font-size: 1rem }

/* Amber and blue stay apart for color-blind readers, and each option has its letter too. */
.side-a { --side: light-dark(#a84f08, #f2a65a) }
.side-b { --side: light-dark(#27569e, #8fb6f5) }
.sides { display: grid; grid-template-columns: repeat(auto-fit, minmax(min(100%, 18rem), 1fr)); gap: 1rem }
.side-card { border-top: 3px solid var(--side); background: color-mix(in oklab, var(--side) 4%, var(--card)) }
.headcount { white-space: nowrap }
.option-label { display: inline-flex; align-items: center; gap: 0.5em; min-width: 0; overflow-wrap: anywhere }
.side-mark {
  display: inline-grid;
  flex: none;
  place-items: center;
  width: 1.375rem;
  height: 1.375rem;
  border-radius: 0.3rem;
  background: var(--side);
  color: var(--background);
  font: 700 0.75rem/1 var(--font-sans);
}

.sign-in { width: 100%; max-width: 24rem; margin-inline: auto }
.signed-out { visibility: hidden }
.sign-in-again { width: 26rem; border: 0; background: none; box-shadow: none }
.sign-in-again[open] { display: grid; gap: 1rem }
.sign-in-again > .row { order: -1 }
.sign-in-again::backdrop { background: var(--background) }
