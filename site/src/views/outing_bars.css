.key { display: flex; flex-wrap: wrap; gap: 0.2rem 1rem; margin: 0; padding: 0; list-style: none; font-size: 0.8rem; color: var(--muted-foreground) }
.key li { display: flex; align-items: center; gap: 0.35rem; margin: 0 }
.key i { width: 1.1rem; height: 0.6rem; border-radius: 3px }
.key .new { background: var(--new) }
.key .going { background: var(--going) }
.key .again, .fans { box-shadow: inset 0 0 0 1px var(--outline) }

.bars { margin: 0 -0.5rem; padding: 0; list-style: none; outline: none }
.bars li { display: flex; align-items: center; margin: 0 }

.bar {
  flex: 1;
  min-width: 0;
  display: grid;
  grid-template: "mark words figure" auto "mark track figure" auto / 2rem minmax(0, 1fr) 3.7rem;
  align-items: center;
  gap: 0.15rem 0.55rem;
  padding: 0.3rem 0.5rem 0.4rem;
  border-radius: 0.6rem;
  text-align: start;
}
.change { flex: none; color: var(--muted-foreground); opacity: 0.65 }
.change:hover, .change:focus-visible { opacity: 1 }
.bar:hover { background: var(--secondary) }

.mark { grid-area: mark; display: grid; place-items: center; height: 2rem; border-radius: 50%; background: var(--secondary); color: var(--muted-foreground); transition: background 0.3s }
.words { grid-area: words; display: flex; flex-wrap: wrap; align-items: baseline; justify-content: space-between; gap: 0 0.5rem }
.outing-name { font-size: 0.89rem; font-weight: 600; overflow-wrap: anywhere }
.words small, .figure small { color: var(--muted-foreground); font-size: 0.78rem }
.figure small { white-space: pre }

.track { grid-area: track; position: relative; height: 0.65rem }
.track span { position: absolute; inset-block: 0; inset-inline-start: 0; border-radius: 3px; transition: width 0.6s var(--glide), background 0.3s }
.fill { background: var(--new) }

.figure { grid-area: figure; text-align: end; white-space: nowrap; font-variant-numeric: tabular-nums }
.figure b { font-size: 1.05rem; color: var(--new-text) }
.waiting { display: block; line-height: 1 }
.figure.nobody b { color: var(--muted-foreground); font-weight: 400 }

[aria-pressed="true"] .mark { background: var(--going); color: var(--card) }
[aria-pressed="true"] .fill { background: var(--going) }
[aria-pressed="true"] .figure b { color: var(--going) }

/* Where some rows would wrap, they all do, so that the bars stay evenly spaced. */
.bars { container-type: inline-size }
@container (max-width: 27.4rem) { .words { flex-direction: column; line-height: 1.3 } }
