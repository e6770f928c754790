.suggestions { outline: none }
.suggestions h2, .offer h3 { overflow-wrap: anywhere }

.offer { display: grid; grid-template: "gain words" auto "button words" 1fr / 3.6rem minmax(0, 1fr); align-items: start; gap: 0.2rem 0.75rem; padding: 0.65rem 0.75rem; border-radius: 0.7rem; background: color-mix(in srgb, var(--new) 13%, var(--card)) }
.gain { grid-area: gain; font: 700 1.7rem / 1 var(--font-heading); color: var(--new-text); text-align: center }
.offer > div { grid-area: words; display: grid; gap: 0.2rem }
.offer :global(button) { grid-area: button }
.offer h3 { margin: 0; font-size: 0.93rem; font-weight: 400; line-height: 1.3 }
.offer p, .no-offer { margin: 0; font-size: 0.87rem; color: var(--muted-foreground) }
.loss { color: var(--loss); font-weight: 600 }
.invent { justify-self: start; font-size: 0.87rem }
