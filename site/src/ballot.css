.choice {
  display: flex;
  flex-direction: column;
  align-items: stretch;
  justify-content: start;
  gap: 0.75rem;
  height: auto;
  padding: 1.25rem;
  border: 2px solid var(--border);
  border-radius: calc(var(--radius) * 1.5);
  background: var(--card);
  text-align: start;
  white-space: normal;
}
.choice:enabled:hover, .choice[aria-pressed=true] { border-color: var(--side) }
.choice[aria-pressed=true] { background: color-mix(in oklab, var(--side) 10%, var(--card)) }
.choice small { margin-top: auto }
.heading { display: flex; align-items: center; justify-content: space-between; gap: 1rem; font: 700 1.25rem var(--font-heading) }
.heading :global(svg), .spinner { flex: none; width: 1.5rem; height: 1.5rem; color: var(--side) }
