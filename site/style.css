@import "stet/look";

/* The build works out the page's colors from this one. `stet doc PAGE-PARTS.look` has the other settings, and the classes. */
@palette { color: #b4451f; gray: warm }

.sign-in { width: 100%; max-width: 24rem; margin-inline: auto }
.signed-out { visibility: hidden }
.sign-in-again { width: 26rem; border: 0; background: none; box-shadow: none }
.sign-in-again[open] { display: grid; gap: 1rem }
.sign-in-again > .row { order: -1 }
.sign-in-again::backdrop { background: var(--background) }
fieldset[name=code] { display: contents }

.editor { max-width: 44rem }
.tight { --gap: 0.375rem }

/* The route */
.stops { display: grid; gap: 0.5rem; margin: 0; padding: 0; list-style: none }
.stops > li { padding: 0.75rem 1rem; border: 1px solid var(--border); border-radius: var(--radius); background: var(--card) }
.stop { display: grid; flex: 1; grid-template-columns: auto minmax(0, 2fr) minmax(0, 3fr) auto; gap: 0.25rem 1rem; align-items: center }
.stop h2 { font-size: 1.125rem; overflow-wrap: anywhere }
.milestone { display: grid; place-items: center; width: 2rem; height: 2rem; border-radius: 1rem 1rem 0.25rem 0.25rem; background: var(--muted); font-weight: 600 }
.milestone.here { background: var(--primary); color: var(--primary-foreground) }
.show-fields { display: grid; grid-template-columns: minmax(0, 1fr) 10.5rem 8.5rem auto; gap: 0.5rem; align-items: start }
.show-fields input { width: 100% }
.choices { display: grid; grid-template-columns: repeat(auto-fill, minmax(11rem, 1fr)); gap: 0.5rem 1rem }

@media (width < 40rem) {
  .stop { grid-template-columns: auto minmax(0, 1fr) auto }
  .stop .sells { grid-area: 2 / 2 / 3 / 4 }
  .show-fields { grid-template-columns: minmax(0, 1fr) minmax(0, 1fr) auto; margin-block-end: 0.5rem }
  .show-fields > :first-child { grid-column: 1 / -1 }
}

/* Counts and purchases */
.record-buttons { flex-wrap: nowrap }
.recording { width: 26rem }
.amount input { height: 3rem; font-size: 1.5rem; font-weight: 600 }
.take-back { margin-inline-start: 0.75rem }
