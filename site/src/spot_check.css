.draw { justify-items: center; align-items: center; text-align: center; padding-block: 2rem }
.draw > :global(svg) { width: 2.5rem; height: 2.5rem; color: var(--gold) }
.draw > p { max-width: 26rem }

.called { display: grid; gap: 0.5rem; margin: 0; padding: 0; list-style: none }
.called > li { display: flex; flex-wrap: wrap; gap: 0.75rem; align-items: center; margin: 0; padding: 0.75rem 1rem }
.who { display: grid; flex: 1 1 9rem }
