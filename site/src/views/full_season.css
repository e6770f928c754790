.full { width: 31rem }

.ways { display: grid; gap: 0.35rem }
.way { display: grid; grid-template-columns: minmax(0, 1fr) auto 2.2rem; align-items: baseline; gap: 0.5rem; padding: 0.55rem 0.8rem; border-radius: var(--radius); background: var(--muted); text-align: start; overflow-wrap: anywhere }
.way:hover { background: var(--accent) }
.way small { color: var(--muted-foreground) }
.way b { text-align: end }
.gain { color: var(--new-text) }
.loss { color: var(--loss) }
