.sheet-tag {
  padding: .1em .5em;
  border: 1px solid var(--border);
  border-radius: 3px;
  background: var(--card);
  font-size: .8em;
  color: var(--muted-foreground);
}
.sheet-tag b { font-weight: 600; color: var(--foreground) }
.superseded { border: 1px dashed var(--doubtful-text); color: var(--doubtful-text) }
