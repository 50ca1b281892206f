/* Doubtful points are hatched, so that they differ from firm ones by more than color. */
.firm { background: var(--firm) }
.doubtful {
  background: repeating-linear-gradient(135deg, var(--doubtful) 0 5px, var(--doubtful-pale) 5px 8px);
}
.unreviewed { background: var(--unreviewed) }

.points-bar { position: relative; width: 100%; min-width: 9rem; print-color-adjust: exact }
.track {
  display: flex;
  height: var(--bar-height, .85rem);
  overflow: hidden;
  border-radius: 4px;
  box-shadow: inset 0 0 0 1px var(--border);
}
.track span { transition: width .5s }
.target { position: absolute; inset-block: -4px; width: 2px; margin-left: -1px; background: var(--foreground) }
.target b { position: absolute; bottom: 100%; left: 1px; translate: -50%; font-size: .85em; white-space: nowrap }
.labeled { --bar-height: 2em; margin-top: 1.6em }

.figures { display: flex; gap: 2em; margin: 0 }
.figures dt { font-size: .9em; color: var(--muted-foreground); white-space: nowrap }
.figures dd { margin: 0; font: 600 2.6em/1.1 var(--font-heading) }
i { display: inline-block; width: .8em; height: .8em; margin-right: .45em; border-radius: 2px; print-color-adjust: exact }

@media (prefers-reduced-motion) { .track span { transition: none } }
