.reasons { outline: none }
.reasons h2 { overflow-wrap: anywhere }
.note { margin: 0; font-size: 0.87rem; color: var(--muted-foreground) }
.note b { color: var(--foreground) }

.barriers { display: grid; margin-inline: -0.4rem }
.barrier { display: grid; grid-template-columns: 1rem 8rem 1fr auto; align-items: center; gap: 0.5rem; min-height: 0; padding: 0.28rem 0.4rem; border-radius: 0.45rem; text-align: start }
.barrier:enabled:hover { background: var(--secondary) }
.barrier b { min-width: 2ch; text-align: end; font-variant-numeric: tabular-nums }
.track { height: 0.65rem; border-radius: 3px; background: var(--picked-soft) }
.track i { display: block; height: 100%; border-radius: 3px; background: var(--picked); transition: width 0.5s var(--glide) }

.reply, .obstacles { margin: 0; padding: 0; list-style: none; font-size: 0.87rem }
.reply { display: flex; flex-wrap: wrap; gap: 0.3rem }
.reply li { display: flex; align-items: center; gap: 0.3rem; margin: 0; padding: 0.1rem 0.5rem; border-radius: 0.5rem; background: var(--picked-soft) }
.reply :global(svg), .barrier :global(svg) { flex: none; color: var(--picked) }
.obstacles { display: grid; gap: 0.35rem }
.obstacles li { margin: 0; padding-inline-start: 0.6rem; border-inline-start: 3px solid var(--loss); overflow-wrap: anywhere }

.stories { max-height: 19rem; overflow: auto }
.stories article { display: grid; gap: 0.4rem; padding-block: 0.7rem; border-top: 1px solid var(--border) }
.stories h3 { margin: 0; font-size: 1rem }
