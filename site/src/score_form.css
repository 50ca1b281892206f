.choices { display: grid; gap: .35rem; padding: 0; border: 0 }
.choices label { display: flex; gap: .6rem; align-items: center; padding: .55rem .75rem; border: 1px solid var(--border); border-radius: var(--radius); cursor: pointer }
.choices label:has(:checked) { border-color: var(--primary); background: color-mix(in srgb, var(--primary) 8%, transparent) }
.choices b { margin-left: auto; white-space: nowrap }
