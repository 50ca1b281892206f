.standing { display: grid; gap: 1em; padding: 1.1em 1.3em }
.measure { display: flex; flex-wrap: wrap; gap: .75em 3em; align-items: center }
.measure > div { flex: 1 1 16em }
.verdict { padding-top: 1em; border-top: 1px solid var(--border) }
.verdict p { flex: 1 1 14em; max-width: none; margin: 0 }
