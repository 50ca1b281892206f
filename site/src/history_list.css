.history { margin: 0; padding: 0; list-style: none }
li { display: flex; flex-wrap: wrap; gap: .15rem 1rem; align-items: baseline; margin: 0; padding-block: .7rem }
li + li { border-top: 1px solid var(--border) }
time { flex: 0 0 11rem; font-size: .85rem }
li > div { flex: 1 1 18rem }
p { margin: 0 }
