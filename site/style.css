@import "stet/look";

/* The build works out the page's colors from this one. `stet doc PAGE-PARTS.look` has the other settings, and the classes. */
@palette { color: #b4451f; gray: warm }

:root {
  --font-size: 15px;
  --font-heading: "Rockwell", "Roboto Slab", "Bookman Old Style", Georgia, serif;

  /* These are the colors of outback road signs, which are the same by day and by night. */
  --sign-yellow: #f6c445;
  --sign-red: #b3261e;
  --sign-green: #1f6b46;
  --sign-ink: #2a1c0e;
  --road: light-dark(#d9b48f, #6b4d36);
}

.sign-in { width: 100%; max-width: 26rem; margin-inline: auto }
.roadside { width: 100%; height: auto; border-radius: var(--radius) }
.roadside text { fill: var(--sign-ink); font-weight: 700; text-anchor: middle }
.people > li { flex-wrap: wrap }
.people > li > div { flex: 1 1 14rem }
.signed-out { visibility: hidden }
.sign-in-again { width: 26rem; border: 0; background: none; box-shadow: none }
.sign-in-again[open] { display: grid; gap: 1rem }
.sign-in-again > .row { order: -1 }
.sign-in-again::backdrop { background: var(--background) }
fieldset[name=code] { display: contents }

.editor { max-width: 44rem }
.tight { --gap: 0.375rem }

/* The route */
.stops { display: grid; gap: 0.5rem; margin: 0; padding: 0; list-style: none }
.stops > li { padding: 0.75rem 1rem; border: 1px solid var(--border); border-radius: var(--radius); background: var(--card) }
.stop { display: grid; flex: 1; grid-template-columns: auto minmax(0, 2fr) minmax(0, 3fr) auto; gap: 0.25rem 1rem; align-items: center }
.stop h2 { font-size: 1.125rem; overflow-wrap: anywhere }
.stop h2 a { color: inherit; text-decoration: none }
.stop h2 a:hover { text-decoration: underline }
.stop p { margin: 0 }
.milestone { display: grid; place-items: center; width: 2rem; height: 2rem; border-radius: 1rem 1rem 0.25rem 0.25rem; background: var(--muted); font-weight: 600 }
.milestone.here { background: var(--primary); color: var(--primary-foreground) }
.show-fields { display: grid; grid-template-columns: minmax(0, 1fr) 10.5rem 8.5rem auto; gap: 0.5rem; align-items: start }
.show-fields input { width: 100% }
.choices { display: grid; grid-template-columns: repeat(auto-fill, minmax(11rem, 1fr)); gap: 0.5rem 1rem }

@media (width < 40rem) {
  .stop { grid-template-columns: auto minmax(0, 1fr) auto }
  .stop .sells { grid-area: 2 / 2 / 3 / 4 }
  .show-fields { grid-template-columns: minmax(0, 1fr) minmax(0, 1fr) auto; margin-block-end: 0.5rem }
  .show-fields > :first-child { grid-column: 1 / -1 }
}

/* Counts and purchases */
.record-buttons { flex-wrap: nowrap }
.recording { width: 26rem }
.amount input { height: 3rem; font-size: 1.5rem; font-weight: 600 }
.take-back { margin-inline-start: 0.75rem }

/* The strip of stops above a shopping list */
.strip { display: flex; flex-wrap: nowrap; gap: 0; overflow-x: auto; padding-block-end: 0.25rem }
.strip a { position: relative; display: flex; flex: 1 0 7rem; flex-direction: column; align-items: center; padding: 0.5rem 0.25rem; border-radius: var(--radius); color: inherit; text-align: center; text-decoration: none }
.strip a:hover, .strip a[aria-current] { background: var(--muted) }
.strip a::before { content: ""; position: absolute; inset: 1.3125rem 0 auto; height: 0.375rem; background: var(--road) }
.strip a:first-child::before { inset-inline-start: 50% }
.strip a:last-child::before { inset-inline-end: 50% }
.strip b { font-weight: 600; overflow-wrap: anywhere }
.pin { position: relative; display: grid; place-items: center; width: 1.25rem; height: 1.25rem; margin-block: 0.375rem 0.625rem; border: 3px solid var(--road); border-radius: 50%; background: var(--background) }
.pin.buy { border-color: var(--sign-ink); background: var(--sign-yellow) }
.pin.short { border-color: var(--sign-red) }
.strip a:first-child .pin { width: 2rem; height: 2rem; margin-block: 0 0.25rem; border: 0; background: var(--primary); color: var(--primary-foreground) }

/* A shopping list */
.main-and-side { display: grid; grid-template-columns: minmax(0, 1fr) 19rem; gap: 2rem; align-items: start }
.lists { --gap: 1.75rem }
.lists > div { --gap: 0.625rem }
.lines { margin: 0; padding: 0; border: 1px solid var(--border); border-radius: var(--radius); background: var(--card); list-style: none }
.lines > li { display: grid; grid-template-columns: auto minmax(0, 1fr) auto; gap: 0.5rem 1rem; align-items: center; padding: 0.875rem 1rem }
.lines > li + li { border-top: 1px solid var(--border) }
.lines h3 { overflow-wrap: anywhere }
.lines h3 a { color: inherit; text-decoration: none }
.lines h3 a:hover { text-decoration: underline }
.lines p { margin: 0 }
.working { color: var(--muted-foreground) }
.show-name b { font-weight: 600 }
.show-name span { white-space: nowrap }
.figure { min-width: 6rem; padding: 0.5rem; border-radius: 0.5rem; outline: 1.5px solid; outline-offset: -4px; line-height: 1.1; text-align: center }
.figure b { display: block; font-size: 1.75rem }
.figure small { color: inherit }
.lines-buy .figure { background: var(--sign-yellow); color: var(--sign-ink) }
.lines-short .figure { background: var(--sign-red); color: white }
.lines-enough .figure { background: var(--sign-green); color: white }
.lines-enough .figure b { font-size: 1.125rem }
.stop-note { white-space: pre-line; overflow-wrap: anywhere }
.playbill > button { width: 100% }
.welcome { gap: 0.875rem; padding-block: 4rem }

@media (width < 60rem) {
  .main-and-side { grid-template-columns: minmax(0, 1fr) }
}

@media (width < 40rem) {
  .lines > li { grid-template-columns: auto minmax(0, 1fr); align-items: start }
  .figure { min-width: 5rem }
  .lines .record-buttons { grid-column: 2 }
}

@media print {
  .record-buttons { display: none }
}

/* The chart of the road ahead */
.chart th.town { min-width: 6rem; padding-block: 0.5rem; text-align: center }
.chart th.town a { color: var(--foreground); font-weight: 600; text-decoration: none }
.chart th.town small, .chart .aboard { display: block; color: var(--muted-foreground); font-weight: 400 }
.chart td.road-cell { padding: 0 }
.road { position: relative; display: grid; place-items: center; height: 3.75rem; background: linear-gradient(var(--road), var(--road)) center / 100% 0.375rem no-repeat }
.road.without { background-image: repeating-linear-gradient(90deg, var(--sign-red) 0 0.5rem, transparent 0 0.875rem) }
.sign { padding: 0.125rem 0.5rem; border: 1.5px solid var(--sign-ink); border-radius: 0.375rem; background: var(--sign-yellow); color: var(--sign-ink); font-weight: 700; white-space: nowrap }
.sign.short { border-color: var(--sign-red); background: var(--sign-red); color: white }
.source { width: 1.125rem; height: 1.125rem; border: 4px solid var(--sign-green); border-radius: 50%; background: white }
.legend { display: flex; flex-wrap: wrap; gap: 0.5rem 2rem; padding: 0; color: var(--muted-foreground); font-size: 0.875rem; list-style: none }
.legend li { display: flex; gap: 0.5rem; align-items: center; margin: 0 }
