.roll { display: grid; gap: 0.5rem; grid-template-columns: repeat(auto-fill, minmax(min(14rem, 100%), 1fr)) }

/* The whole tile is the target, since leaders tick these on a phone while they stand. */
.roll > label {
  display: flex;
  gap: 0.75rem;
  align-items: center;
  padding: 0.5rem 0.75rem;
  border: 1px solid var(--border);
  border-radius: var(--radius);
  opacity: 1;
  color: var(--foreground);
}
.roll > label:has(:checked) { background: var(--selected); border-color: transparent }
.locked > label:has(:checked) { background: var(--secondary) }
.roll > .away { border-style: dashed; color: var(--muted-foreground) }
.roll input { flex: none; margin: 0 }
.roll small { display: block; color: var(--muted-foreground) }
