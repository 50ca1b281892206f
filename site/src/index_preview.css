.questions .segmented { flex: none; overflow-wrap: normal }
.changes { display: grid; grid-template-columns: 6rem 1fr; gap: .25rem 1rem; margin: 0 }
.changes dt { grid-column: 1; color: var(--muted-foreground) }
.changes dd { grid-column: 2; margin: 0 }
.questions li > div, .questions small { white-space: normal }
