.notes { max-width: 46rem }
article { display: flex; gap: .75rem; align-items: start; padding-top: 1rem; border-top: 1px solid var(--border) }
article p { margin: .15rem 0 0; white-space: pre-wrap }
