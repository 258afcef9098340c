.roster { --gap: 0.625rem }
progress { width: 100% }
.camp { margin-top: 0.5rem; color: var(--muted-foreground); font-size: 0.875rem }
.camp p { display: flex; flex-wrap: wrap; align-items: center; gap: 0.25rem 0.5rem; margin: 0 }
ul { display: grid; gap: 0.5rem; margin: 0.5rem 0 0; padding: 0; list-style: none }
li { display: flex; align-items: center; justify-content: space-between; gap: 0.5rem; margin: 0 }
.name { color: var(--foreground); font-size: 0.9375rem; overflow-wrap: anywhere }
.badge { flex: none }
small { display: block; font-weight: 600 }
