.comparison { display: grid; grid-template-columns: auto minmax(3rem, 1fr) auto 4.2rem; gap: 0.15rem 0.7rem }
.mix { grid-column: 1 / -1; display: grid; grid-template-columns: subgrid; align-items: center; min-height: 1.6rem }
.mix small { margin-inline-start: 0.2rem; color: var(--muted-foreground); font-weight: 400 }
.mix b { min-width: 2ch; text-align: end; font-variant-numeric: tabular-nums }
.mix :global(button) { min-height: 1.55rem; padding-block: 0 }
.mix :global([aria-disabled="true"]) { background: none; opacity: 0.7; cursor: default }
.own { font-weight: 600 }

.track { position: relative; height: 0.75rem; border-radius: 3px; background: #ffffff1a }
.track i { position: absolute; inset-block: 0; inset-inline-start: 0; border-radius: 3px; background: #8fb0aa; transition: width 0.5s var(--glide) }
.track .kept { background: var(--going) }
.track .change, .best .track i { background: var(--new) }
.track .loss { background: var(--loss) }

.previewed { color: var(--new-text); text-align: center; white-space: nowrap }
.previewed.loss { color: var(--loss) }
