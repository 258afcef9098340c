.decision { display: grid; justify-items: start; gap: 0.125rem; overflow-wrap: anywhere }
