header { flex-wrap: nowrap; align-items: baseline }
.arguments { display: grid; gap: 0.875rem; margin: 0 0 auto; padding: 0; list-style: none }
.arguments:has(li) { padding-top: 1rem; border-top: 1px solid var(--border) }
.arguments li { display: flex; gap: 0.625rem; margin: 0 }
.arguments li > div { display: grid; flex: 1; gap: 0.125rem; align-content: center; min-width: 0 }
.arguments .prose { font-size: 1rem }
.arguments .link { justify-self: start }
article > button { width: 100%; height: auto; min-height: 2.5rem; padding-block: 0.5rem; white-space: normal }
.side-button { border-color: var(--side); background: var(--side); color: var(--background) }
