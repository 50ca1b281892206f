.department-scores { display: grid; grid-template-columns: 11rem 1fr; gap: 0 1rem; padding-block: .5rem }
.department-scores + .department-scores { border-top: 1px solid var(--border) }
h3 { padding-top: .8rem; font-size: 1rem; color: var(--primary-text) }
ul { display: grid; gap: .25rem; margin: 0; padding: 0; list-style: none }

.criterion { display: flex; flex-wrap: wrap; gap: .5rem 1.25rem; align-items: start; padding: .75rem; border-radius: var(--radius) }
.is-doubtful { background: color-mix(in srgb, var(--doubtful) 11%, transparent) }
.is-doubtful .badge { box-shadow: inset 0 0 0 1px var(--doubtful) }
.score { flex: 0 0 4.25rem; margin: 0; text-align: end; white-space: nowrap; color: var(--muted-foreground) }
.score b { font: 600 1.6rem/1 var(--font-heading); color: var(--foreground) }
.grounds { display: grid; flex: 1 1 12rem; gap: .3rem }
.grounds > * { margin: 0 }
h4 { font: 600 1rem/1.5 var(--font-sans) }
h4 .badge { margin-left: .35rem }
.cited { display: flex; flex-wrap: wrap; gap: .35rem; align-items: baseline }

@media (max-width: 50rem) { .department-scores { grid-template-columns: 1fr } }
@media print { .criterion { break-inside: avoid } }
