.cards { display: grid; grid-template-columns: repeat(auto-fill, minmax(min(100%, 21rem), 1fr)); gap: 1rem }
.dispute-card { position: relative; display: flex; flex-direction: column; gap: 0.875rem }
.dispute-card > :global(*) { margin-block: 0 }
.dispute-card h3 { font-size: 1.3125rem; line-height: 1.25 }
.dispute-card ul { display: grid; gap: 0.5rem; margin: 0 0 auto; padding: 0; list-style: none }
.dispute-card li { display: flex; align-items: center; justify-content: space-between; gap: 1rem; margin: 0 }
.dispute-card:hover { border-color: var(--muted-foreground) }

/* The question's link covers its whole card. */
.dispute-card h3 a { color: inherit; text-decoration: none }
.dispute-card h3 a::after { content: ""; position: absolute; inset: 0 }

.settled a { color: inherit; font: 1.125rem var(--font-heading) }
