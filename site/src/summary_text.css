.summary-text { font-size: 1.125rem }
.wording { --gap: 0.5rem }
.wording .prose, .changes { font: 1rem/1.5 var(--font-heading) }
