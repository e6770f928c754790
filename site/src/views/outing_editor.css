.editor { width: 33rem }
.delete { margin-inline-end: auto; color: var(--loss) }
