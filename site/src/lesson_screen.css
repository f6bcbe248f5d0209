.timeline { display: grid; grid-template-columns: repeat(4, 1fr); gap: 0.375rem; padding: 0; list-style: none }
.timeline > li {
  display: grid;
  align-content: start;
  margin: 0;
  padding-block-start: 0.5rem;
  border-block-start: 4px solid var(--border);
  color: var(--muted-foreground);
  overflow-wrap: anywhere;
}
.timeline > .done { border-color: var(--gold) }
.timeline > .done > b { color: var(--foreground) }
.timeline b { font-weight: 600 }

@media (width < 40rem) {
  .timeline { font-size: 0.75rem }
  .timeline small { font-size: inherit }
}
