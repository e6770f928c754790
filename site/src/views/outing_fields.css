.fields { display: grid; grid-template-columns: repeat(auto-fit, minmax(min(11rem, 100%), 1fr)); align-items: start; gap: 0.8rem }

/* A hint's line is kept free, so that the form doesn't jump as one comes and goes. */
.fields > div { display: grid; grid-template-rows: auto minmax(1.5rem, auto); gap: 0.2rem }
.hint { justify-self: start; font-size: 0.82rem; text-align: start; white-space: normal }

.days { display: grid; grid-template-columns: repeat(5, minmax(0, 1fr)); gap: 0.35rem }
.days button { flex-direction: column; gap: 0; height: auto; padding: 0.35rem 0 }
.days b { color: var(--new-text) }
.days .no-change b { color: var(--muted-foreground) }
.days .loss { box-shadow: inset 0 0 0 1px var(--loss); background: color-mix(in srgb, var(--loss) 8%, var(--card)) }
.days .loss b { color: var(--loss) }
.days [aria-pressed="true"] { background: var(--primary); color: var(--primary-foreground) }
.days .loss[aria-pressed="true"] { background: var(--loss); color: var(--card) }
.days [aria-pressed="true"] b { color: inherit }

.forecast { padding: 0.65rem 0.8rem; border-radius: var(--radius); background: color-mix(in srgb, var(--new) 13%, var(--card)) }
