.summary-text { font-size: 1.125rem }
.wording { --gap: 0.5rem }
.wording .prose, .changes { font: 1rem/1.5 var(--font-heading) }
.note { border-color: var(--warning) }
.note strong { font-size: 0.875rem }
.accepted { display: flex; align-items: center; gap: 0.375rem; font-weight: 500 }
