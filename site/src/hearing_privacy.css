/* However many notices are held back from the hearing room, it's told once, in the margin. */
.held-notices > * {
  position: fixed;
  inset: auto 0 0 auto;
  padding: 0 .6em;
  background: var(--background);
  color: var(--muted-foreground);
  font-size: .8rem;
}
