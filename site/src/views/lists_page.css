.lists { display: grid; grid-template-columns: minmax(0, 1fr); gap: 1rem; padding: 1rem var(--gutter) 2rem }
.lists > header { display: flex; flex-wrap: wrap; align-items: center; justify-content: space-between; gap: 0.6rem }
.lists > header p { margin: 0; color: var(--muted-foreground) }

.sheet { overflow-wrap: anywhere }
.sheet h3 { margin: 0.3rem 0 0; font-size: 1rem }

/* The margin leaves room in each column for a number of three digits. */
.names { columns: 13rem; margin: 0; padding: 0 }
.names li { margin: 0; margin-inline-start: 2.4rem; padding-block: 0.1rem; break-inside: avoid }
.names li::marker { color: var(--muted-foreground) }

@media print {
  .lists, .sheet { display: block; padding: 0 }
  .lists > header { display: none }
  .sheet { background: none; box-shadow: none }
  .sheet + .sheet { break-before: page }
  .sheet h3, .sheet > p { margin: 1.2rem 0 0.4rem }
  .sheet h3 { break-after: avoid }
}
