@import "stet/look";

/* Blueprint blue on warm paper. Green and amber are kept for firm and doubtful points. */
@palette { color: #1f4e79; gray: warm }

:root {
  --font-size: 15px;
  --font-heading: "Iowan Old Style", Charter, "Bitstream Charter", Georgia, serif;
  --firm: light-dark(#2e7d5b, #4cc38a);
  --doubtful: light-dark(#e09112, #f2ae3d);
  --doubtful-pale: light-dark(#fbe3b4, #6b4a12);
  --doubtful-text: light-dark(#8a5200, #f2ae3d);
  --unreviewed: light-dark(#c5ced8, #4d5866);
}

/* What people enter may have no space to break at. */
body { overflow-wrap: anywhere }

h1 { font-size: 2rem }
h2 { font-size: 1.3rem }
h3 { font-family: var(--font-sans) }

[role=tabpanel] { padding-top: 1rem }
.stats, .facts { margin-bottom: 1.75rem }

.me { display: flex; align-items: center; gap: .5rem; color: inherit; text-decoration: none }
.me .wide-only { max-width: 18rem; white-space: normal }
.shell > header { min-height: min-content }
.brand { overflow-wrap: normal }
.me small { display: block; line-height: 1.1; color: var(--muted-foreground) }
.department { display: inline-flex; align-items: center; gap: .4em; white-space: nowrap }
h2 .department svg { color: var(--primary-text) }

.in-doubt { color: var(--doubtful-text); white-space: nowrap }

/* Tables */
.two-lines { display: inline-grid }
.two-lines small:not(.danger) { font-weight: 400; color: var(--muted-foreground) }
.row-link { font-weight: 600 }
@media (min-width: 75rem) { td.bar-cell { min-width: 13rem } }
.last-activity time { white-space: nowrap }
.quiet { background: none; box-shadow: inset 0 0 0 1px var(--muted-foreground) } /* It isn't a status. */

/* The board's nine columns need narrow gaps, and a long name mustn't squeeze the proposal's.
   data_table gives a heading no class, so two are found by their places in board_table.stet. */
@media (width > 48rem) {
  .board tr > :not(:first-child) { padding-inline: .5rem }
  .board tr > :nth-child(8) { padding-left: 1.5rem } /* Status */
  .board td.wrap { min-width: 6.5rem }
  .last-activity { max-width: 10rem }
}

/* A tablet hasn't room for the bars beside the numbers, or for all of the top bar. */
@media (48rem < width < 68rem) {
  .board tr > :nth-child(3) { display: none } /* Points, which has the bars */
  .shell > header nav svg, .me .wide-only { display: none }
  .board tr > :not(:first-child) { padding-inline: .25rem }
  .board tr > :nth-child(8) { padding-left: 1.5rem } /* Status */
}

/* Held upright, it also needs smaller headings, and a status on two lines. */
@media (48rem < width < 58rem) {
  .board th { font-size: .75rem }
  .board .stage {
    width: min-content;
    min-width: 4.5rem;
    height: auto;
    padding-block: .2rem;
    line-height: 1.2;
    white-space: normal;
    overflow-wrap: normal;
  }
}

/* Forms */
.page-form { width: 100%; max-width: 46rem; margin-inline: auto }
.page-form h1 { margin-bottom: 0 }
.pair { display: grid; gap: 1rem; grid-template-columns: repeat(auto-fit, minmax(14rem, 1fr)) }
dialog.roomy { width: 38rem }
dialog.growing { margin-top: 1rem } /* If it were centered, its buttons would move as it grew. */
.sheet-picker { display: grid; gap: .4rem }
.sheet-picker [role=listbox] { max-width: min(35rem, 90vw) }
.sheet-picker :is([role=option], .chip), .alert button { max-width: 100%; height: auto; white-space: normal }
.chip .sheet-tag { padding: 0; border: 0; background: none; font-size: 1em; white-space: normal }
.sheet-index { min-height: 6rem; max-height: 20rem }

/* However many notices are held back from the hearing room, it's told once, in the margin.
   This can't go beside hearing_privacy.stet, whose own styles wouldn't reach what Stet draws. */
.held-notices > * {
  position: fixed;
  inset: auto 0 0 auto;
  padding: 0 .6em;
  background: var(--background);
  color: var(--muted-foreground);
  font-size: .8rem;
}

@media print { .no-print { display: none } }

/* Signing in */
.sign-in { width: 100%; max-width: 24rem; margin-inline: auto }
.signed-out { visibility: hidden }
.sign-in-again { width: 26rem; border: 0; background: none; box-shadow: none }
.sign-in-again[open] { display: grid; gap: 1rem }
.sign-in-again > .row { order: -1 }
.sign-in-again::backdrop { background: var(--background) }
fieldset[name=code] { display: contents }
