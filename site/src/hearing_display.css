/* Everything is sized from the window, so that it fills any projector. */
.display {
  display: flex;
  flex-direction: column;
  gap: 1em;
  min-height: 100dvh;
  padding: 1.2em 2.2em .8em;
  background: #0e1b2a;
  color: var(--foreground);
  font-size: max(14px, min(1.3vw, 2.15vh));
  --card: #16283c;
  --border: #2c4159;
  --muted-foreground: #a9b9cb;
}
.display :global(.badge) { height: auto; padding: .25em .7em; font-size: 1em; font-weight: 600 }
p, h1, h2, h3 { margin: 0 }

.top { display: flex; gap: 1.5em; align-items: center; font-size: .8em; color: var(--muted-foreground) }
.top p { display: flex; flex-wrap: wrap; gap: 0 .6em; align-items: center }
.top a { color: inherit }
nav { display: flex; flex: 1; min-width: 0; gap: .3em; justify-content: end }
nav button { display: block; flex: 0 1 auto; min-width: 0; max-width: 16em; overflow: hidden; padding: .3em .8em; border-radius: 2em; font-size: 1em; color: inherit; text-overflow: ellipsis; white-space: nowrap }
nav button[aria-current] { flex: none; background: var(--border); color: var(--foreground) }

.heading { display: flex; flex-wrap: wrap; gap: .5em 2em; justify-content: space-between; align-items: end }
.heading > div { flex: 1 1 20em }
.heading p { color: var(--muted-foreground) }
h1 { font-size: 3.2em; line-height: 1.15 }
h1.long { font-size: 1.8em }
.request { text-align: end }
.request b { display: block; font: 600 2.2em/1.3 var(--font-heading); color: var(--foreground) }

.departments { display: grid; flex: 1; grid-auto-flow: column; grid-template: auto 1fr 1fr / repeat(5, 1fr); gap: .6em .8em }
h2 { font-size: 1em; color: var(--muted-foreground) }
.tile { display: grid; gap: .2em; align-content: start; padding: .5em .9em; border-top: .2em solid var(--unreviewed); border-radius: .3em; background: var(--card) }
.is-firm { border-color: var(--firm) }
.is-doubtful { border-color: var(--doubtful); background: color-mix(in srgb, var(--doubtful) 14%, var(--card)) }
h3 { font-size: 1em }
.tile :is(p, small) { color: var(--muted-foreground) }
.tile p b { font: 600 2.6em/1 var(--font-heading) }
.tile em { margin-left: .4em; font-style: normal }
.is-firm p b { color: var(--foreground) }
.is-doubtful p :is(b, em) { color: var(--doubtful-text) }
.tile div { display: flex; flex-wrap: wrap; gap: .25em; align-items: baseline }

/* A tile has room for two sheets of two lines each, and a count of the rest. */
.tile :global(.sheet-tag) { padding-block: .05em; line-height: 1.1 }
.tile :global(.sheet-tag.long) { font-size: .65em }
.tile small { font-size: .8em; line-height: 1.1 }

/* Nobody in the room can scroll, so the heading is cut short before a score is pushed off the screen.
   Only a window that's too low for the smallest type scrolls. */
@media (width > 50rem) {
  .display { height: max(100dvh, 46.5em) }
  .heading { flex-wrap: nowrap; min-height: 4.4em }
  .heading > div { display: flex; flex-direction: column; align-self: stretch; justify-content: safe end; overflow: hidden }
  .heading > div > * { display: -webkit-box; flex: none; overflow: hidden; -webkit-box-orient: vertical; -webkit-line-clamp: 2 }
  .heading h1.long { -webkit-line-clamp: 3 }
}

@media (max-width: 50rem) {
  nav { flex-wrap: wrap; min-width: auto }
  .departments { grid-auto-flow: row; grid-template: none / 1fr }
}
