.deadline-form { padding-block: 0.75rem; border-block: 1px solid var(--border) }
.deadline-field { display: grid; grid-template-columns: minmax(0, 1fr) auto; gap: 0.25rem; align-items: start }
.deadline-field button { margin-top: calc(1lh + 0.375rem) }
