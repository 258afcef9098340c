header { margin-block-end: 1rem }
.room { display: grid; gap: 2rem; align-items: start }
.room > * { min-width: 0 }
.room :global(form) { max-width: none }
.room :global([tabindex="-1"]) { scroll-margin-top: 5rem }
aside :global(h2) { font-size: 1.125rem }

@media (width >= 60rem) {
  .room { grid-template-columns: 1fr 19.5rem }
}
