.columns { align-items: stretch }
.card { align-content: start }
.steps { display: grid; gap: .4rem; grid-template-columns: 1fr; margin: 0 }
.steps div { display: flex; gap: .9rem; align-items: baseline }
.steps dt { flex: 0 0 1.6rem; text-align: end; font-weight: 700; color: var(--primary-text) }
.steps dd { margin: 0 }
