.impact { display: grid; gap: .3rem }
.impact > * { margin: 0 }
.impact ul { padding-left: 1.2rem }
