.your-turn {
  display: flex;
  flex-wrap: wrap;
  align-items: center;
  gap: 0.25rem 1rem;
  padding: 0.625rem 0.875rem;
  border-radius: var(--radius);
  background: color-mix(in oklab, var(--primary-text) 9%, var(--card));
}
strong { display: flex; align-items: center; gap: 0.375rem; color: var(--primary-text) }
