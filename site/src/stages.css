.track { display: flex; gap: 0.625rem; margin-block: 1.5rem; padding: 0; list-style: none; color: var(--muted-foreground) }
.track li { display: flex; align-items: center; gap: 0.5rem; margin: 0; white-space: nowrap }
.track li:not(:last-child) { flex: 1 1 auto }
.track li:not(:last-child)::after { content: ""; flex: 1; border-top: 1px solid var(--border) }
.track li.done::after { border-color: var(--primary-text) }
.track [aria-current] { color: var(--foreground); font-weight: 600 }
.dot {
  display: grid;
  place-items: center;
  width: 1.625rem;
  height: 1.625rem;
  border: 1px solid var(--border);
  border-radius: 50%;
  font-size: 0.8125rem;
}
.dot :global(svg) { width: 0.875rem; height: 0.875rem }
.done .dot { border-color: var(--primary-text); color: var(--primary-text) }
[aria-current] .dot { border-color: var(--primary-text); background: var(--primary-text); color: var(--background) }

@media (width < 40rem) {
  .track li:not([aria-current]) .step-name { position: absolute; clip-path: inset(50%); width: 1px; overflow: hidden }
}
