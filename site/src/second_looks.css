.second-looks { display: grid; gap: 1rem; grid-template-columns: repeat(auto-fill, minmax(16rem, 1fr)); align-items: start }
.card { display: grid; gap: .7rem; padding: 1rem }
h3 { margin: 0; font-size: 1rem; color: var(--primary-text) }
a { display: grid; padding-top: .7rem; border-top: 1px solid var(--border); color: inherit; text-decoration: none }
a:hover b:first-child { text-decoration: underline }
a > span { display: flex; justify-content: space-between; gap: .5rem }
small { color: var(--muted-foreground) }
