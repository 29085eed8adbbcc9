/* A shopping list */
.lists { --gap: 1.75rem }
.lists > div { --gap: 0.625rem }

.lines {
  margin: 0;
  padding: 0;
  border: 1px solid var(--border);
  border-radius: var(--radius);
  background: var(--card);
  list-style: none;
}

.lines > li {
  display: grid;
  grid-template-columns: auto minmax(0, 1fr) auto;
  gap: 0.5rem 1rem;
  align-items: center;
  padding: 0.875rem 1rem;
}

.lines > li + li { border-top: 1px solid var(--border) }
.lines h3 a { color: inherit; text-decoration: none }
.lines h3 a:hover { text-decoration: underline }
.lines p { margin: 0; text-wrap: wrap }
.working { color: var(--muted-foreground) }
.show-name b { font-weight: 600 }
.show-name span { white-space: nowrap }

.figure {
  min-width: 6rem;
  padding: 0.5rem;
  border-radius: 0.5rem;
  outline: 1.5px solid;
  outline-offset: -4px;
  line-height: 1.1;
  text-align: center;
}

.figure b { display: block; font-size: 1.75rem }
.figure small { color: inherit }
.figure .in-units { display: block; max-width: 5rem; margin: 0.25rem auto 0; font-size: 0.75rem; line-height: 1.2 }
.lines-buy .figure { background: var(--sign-yellow); color: var(--sign-ink) }
.lines-short .figure { background: var(--sign-red); color: white }
.lines-dips .figure { background: var(--sign-pale); color: var(--sign-ink) }
.lines-enough .figure { background: var(--sign-green); color: white }
:is(.lines-dips, .lines-enough) .figure b { font-size: 1.125rem }
.stop-note { max-width: none; white-space: pre-line; overflow-wrap: anywhere }
.playbill > button { width: 100% }
.welcome { gap: 0.875rem; padding-block: 4rem }

@media (width < 40rem) {
  .lines > li { grid-template-columns: auto minmax(0, 1fr); align-items: start }
  .figure { min-width: 5rem }
  .lines .record-buttons { grid-column: 2 }
}

@media print {
  .record-buttons { display: none }
}
