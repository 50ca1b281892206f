.facts { display: flex; flex-wrap: wrap; gap: .75rem 2.5rem }
.facts dt { font-size: .8rem; color: var(--muted-foreground) }
.facts dd { margin: 0; font-weight: 500 }

@media (max-width: 40rem) { .facts { display: grid; grid-template-columns: 1fr 1fr; column-gap: 1rem } }
