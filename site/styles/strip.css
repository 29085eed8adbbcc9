/* The strip of stops above a shopping list */
.strip { display: flex; flex-wrap: nowrap; gap: 0; overflow-x: auto; padding-block-end: 0.25rem }

.strip a {
  position: relative;
  display: flex;
  flex: 1 0 7rem;
  flex-direction: column;
  align-items: center;
  padding: 0.5rem 0.25rem;
  border-radius: var(--radius);
  color: inherit;
  text-align: center;
  text-decoration: none;
}

.strip a:hover, .strip a[aria-current] { background: var(--muted) }

.strip a::before {
  content: "";
  position: absolute;
  inset: 1.3125rem 0 auto;
  height: 0.375rem;
  background: var(--road);
}

.strip a:first-child::before { inset-inline-start: 50% }
.strip a:last-child::before { inset-inline-end: 50% }
.strip b { font-weight: 600; overflow-wrap: anywhere }

.pin {
  position: relative;
  display: grid;
  place-items: center;
  width: 1.25rem;
  height: 1.25rem;
  margin-block: 0.375rem 0.625rem;
  border: 3px solid var(--road);
  border-radius: 50%;
  background: var(--background);
}

.pin.buy { border-color: var(--sign-ink); background: var(--sign-yellow) }
.pin.short { border-color: var(--sign-red) }

.strip a:first-child .pin {
  width: 2rem;
  height: 2rem;
  margin-block: 0 0.25rem;
  border: 0;
  background: var(--primary);
  color: var(--primary-foreground);
}
