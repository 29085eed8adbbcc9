@import "stet/look";
@import "./styles/chart.css";
@import "./styles/route.css";
@import "./styles/shopping.css";
@import "./styles/strip.css";

/* The build works out the page's colors from this one. */
@palette { color: #b4451f; gray: warm }

:root {
  --font-size: 15px;
  --font-heading: "Rockwell", "Roboto Slab", "Bookman Old Style", Georgia, serif;

  /* These are the colors of outback road signs, which are the same by day and by night. */
  --sign-yellow: #f6c445;
  --sign-red: #b3261e;
  --sign-pale: #fbe4d5;
  --sign-green: #1f6b46;
  --sign-ink: #2a1c0e;
  --road: light-dark(#d9b48f, #6b4d36);
}

.sign-in { width: 100%; max-width: 26rem; margin-inline: auto }
.roadside { width: 100%; height: auto; border-radius: var(--radius) }
.roadside text { fill: var(--sign-ink); font-weight: 700; text-anchor: middle }
.people > li { flex-wrap: wrap }
.people > li > div { flex: 1 1 14rem }
.signed-out { visibility: hidden }
.sign-in-again { width: 26rem; border: 0; background: none; box-shadow: none }
.sign-in-again[open] { display: grid; gap: 1rem }
.sign-in-again > .row { order: -1 }
.sign-in-again::backdrop { background: var(--background) }

h1, .line-text { overflow-wrap: anywhere }
.badge { height: auto; white-space: normal }
td.supply-cell { min-width: 8.5rem; white-space: normal; overflow-wrap: anywhere }
.editor { max-width: 44rem }
.tight { --gap: 0.375rem }

.main-and-side {
  display: grid;
  grid-template-columns: minmax(0, 1fr) 19rem;
  gap: 2rem;
  align-items: start;
}

@media (width < 60rem) {
  .main-and-side { grid-template-columns: minmax(0, 1fr) }
}

/* A tablet has no room for the app's name, or for two of the supplies' columns. */
@media (48rem <= width < 60rem) {
  .brand span { display: none }
  .supplies :is(th, td):is(:nth-child(3), :nth-child(6)) { display: none }
}

/* Counts and purchases */
.record-buttons { flex-wrap: nowrap }
.recording { width: 26rem }
.amount input { height: 3rem; font-size: 1.5rem; font-weight: 600 }
.packs-and-loose { display: grid; grid-template-columns: 1fr 1fr; gap: 0.75rem; align-items: end }
.packs-and-loose input { width: 100% }
.recording output { font-weight: 600 }
.take-back { margin-inline-start: 0.75rem }
