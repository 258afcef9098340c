.welcome {
  display: grid;
  grid-template-columns: repeat(auto-fit, minmax(min(100%, 20rem), 1fr));
  gap: 3rem;
  align-content: center;
  align-items: center;
  max-width: 62rem;
  min-height: 100dvh;
  margin-inline: auto;
  padding: 2rem 1.25rem;
}
.welcome :global(svg) { width: 3rem; height: 3rem; color: var(--primary-text) }
h1 { font-size: clamp(2.25rem, 5vw, 3.5rem); line-height: 1.05 }
.lede { font: italic 1.375rem/1.35 var(--font-heading); color: var(--muted-foreground) }
ol { display: grid; gap: 0.5rem; font-size: 1.0625rem }
.muted { text-align: center }
