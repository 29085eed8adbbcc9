/* The chart of the road ahead */
.chart th.town { min-width: 6rem; padding-block: 0.5rem; text-align: center }
.chart th.town a { color: var(--foreground); font-weight: 600; text-decoration: none }

.chart th.town small, .chart .aboard {
  display: block;
  color: var(--muted-foreground);
  font-weight: 400;
}

.chart td.road-cell { padding: 0 }

.road {
  position: relative;
  display: grid;
  place-items: center;
  height: 3.75rem;
  background: linear-gradient(var(--road), var(--road)) center / 100% 0.375rem no-repeat;
}

.road.without {
  background-image: repeating-linear-gradient(90deg, var(--sign-red) 0 0.5rem, transparent 0 0.875rem);
}

.sign {
  padding: 0.125rem 0.5rem;
  border: 1.5px solid var(--sign-ink);
  border-radius: 0.375rem;
  background: var(--sign-yellow);
  color: var(--sign-ink);
  font-weight: 700;
  white-space: nowrap;
}

.road .sign { margin-inline: 0.125rem }
.sign.short { border-color: var(--sign-red); background: var(--sign-red); color: white }
.sign.dips { border-color: var(--sign-red); background: var(--sign-pale); font-weight: 600 }

.source {
  width: 1.125rem;
  height: 1.125rem;
  border: 4px solid var(--sign-green);
  border-radius: 50%;
  background: white;
}

.legend {
  display: flex;
  flex-wrap: wrap;
  gap: 0.5rem 2rem;
  padding: 0;
  color: var(--muted-foreground);
  font-size: 0.875rem;
  list-style: none;
}

.legend li { display: flex; gap: 0.5rem; align-items: center; margin: 0 }
