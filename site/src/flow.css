figure { margin: 0 }
figcaption { display: flex; justify-content: space-between; color: var(--muted-foreground) }
.drawing { display: grid; grid-template-columns: minmax(0, auto) minmax(30%, 1fr) minmax(0, auto); margin-block: 1rem }
svg { width: 100%; max-width: none; height: 100%; min-height: 0 }
path { fill: var(--side); opacity: 0.2 }
path.switched { opacity: 0.7 }
path.uncounted { fill: var(--muted-foreground); opacity: 0.14 }

/* Spreading the bars evenly puts each where flow_layout.stet has its bands end. */
.bars { display: flex; flex-direction: column; justify-content: space-between }
.bar { display: flex; flex: none; align-items: center; gap: 0.625rem; padding-inline: 0.75rem 0; border: 0 solid var(--side, var(--muted-foreground)) }
.bar strong { font-size: 1.375rem; font-variant-numeric: tabular-nums }
.started .bar { flex-direction: row-reverse; padding-inline: 0 0.75rem; border-inline-end-width: 0.5rem }
.voted .bar { border-inline-start-width: 0.5rem }
.bar :global(.option-name) {
  display: -webkit-box;
  max-width: 10rem;
  overflow: hidden;
  line-height: 1.25;
  -webkit-box-orient: vertical;
  -webkit-line-clamp: 2;
}

/* On a phone, an option goes by its letter. */
@media (width < 40rem) {
  .bar :global(.option-name) { position: absolute; clip-path: inset(50%); width: 1px }
}
