/* The route */
.stops { display: grid; gap: 0.5rem; margin: 0; padding: 0; list-style: none }

.stops > li {
  padding: 0.75rem 1rem;
  border: 1px solid var(--border);
  border-radius: var(--radius);
  background: var(--card);
}

.stop {
  display: grid;
  flex: 1;
  grid-template-columns: auto minmax(0, 2fr) minmax(0, 3fr) auto;
  gap: 0.25rem 1rem;
  align-items: center;
}

.stop h2 { font-size: 1.125rem; overflow-wrap: anywhere }
.stop h2 a { color: inherit; text-decoration: none }
.stop h2 a:hover { text-decoration: underline }
.stop p { margin: 0 }

.milestone {
  display: grid;
  place-items: center;
  width: 2rem;
  height: 2rem;
  border-radius: 1rem 1rem 0.25rem 0.25rem;
  background: var(--muted);
  font-weight: 600;
}

.milestone.here { background: var(--primary); color: var(--primary-foreground) }

.show-fields {
  display: grid;
  grid-template-columns: minmax(0, 1fr) 10.5rem 8.5rem auto;
  gap: 0.5rem;
  align-items: start;
}

.show-fields input { width: 100% }

.choices {
  display: grid;
  grid-template-columns: repeat(auto-fill, minmax(11rem, 1fr));
  gap: 0.5rem 1rem;
}

@media (width < 40rem) {
  .stop { grid-template-columns: auto minmax(0, 1fr) auto }
  .stop .sells { grid-area: 2 / 2 / 3 / 4 }

  .show-fields {
    grid-template-columns: minmax(0, 1fr) minmax(0, 1fr) auto;
    margin-block-end: 0.5rem;
  }

  .show-fields > :first-child { grid-column: 1 / -1 }
}
