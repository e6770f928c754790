.crowd > header:not(:first-child) { padding-top: 0.7rem; border-top: 1px solid var(--border) }

.count { margin-inline-start: 0.2rem; color: var(--muted-foreground) }
.count.going { color: var(--going) }

.nobody { padding: 1rem; border-radius: var(--radius); background: var(--muted); color: var(--muted-foreground); text-align: center }

.people { display: grid; grid-template-columns: repeat(auto-fill, minmax(1.78rem, 1fr)); gap: 0.15rem 0.1rem; margin: 0; padding: 0; list-style: none }
.people:empty { display: none }
.people > li { margin: 0; animation: step-in 0.45s var(--glide) }
.people [role="img"] { display: block; padding: 1px }

.left-out button { display: block; width: 100%; min-height: 0; padding: 1px 1px 0; border-radius: 0.4rem }
.left-out button:hover { background: var(--accent) }
.left-out [aria-pressed="true"], .left-out [aria-pressed="true"]:hover {
  --left-out-coat: var(--picked);
  --left-out-head: #fbefd9;
  background: var(--picked-soft);
  box-shadow: inset 0 0 0 1.5px var(--picked);
}

.dots { display: flex; flex-wrap: wrap; justify-content: center; gap: 2px; padding-top: 2px }
.dots i { width: 4px; height: 4px; border-radius: 50%; background: var(--going) }

@keyframes step-in { from { opacity: 0; transform: translateY(0.9rem) scale(0.7) } }
