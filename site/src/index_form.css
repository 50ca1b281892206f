.index-preview { margin-top: 1rem; padding-top: 1rem; border-top: 1px solid var(--border) }
