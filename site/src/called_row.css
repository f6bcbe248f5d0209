li.card { display: flex; flex-wrap: wrap; gap: 0.75rem; align-items: center; margin: 0; padding: 0.75rem 1rem }
form > label:has([type=checkbox]) { display: flex; gap: 0.625rem; align-items: center }
form [type=checkbox] { flex: none; margin: 0 }
.who { display: grid; flex: 1 1 9rem }

.outcomes { display: flex; gap: 0.375rem }
.outcomes > button { min-height: 2.5rem }
.outcomes > [aria-pressed=true] { background: var(--destructive-fill); color: var(--destructive-foreground) }
.outcomes > .passed[aria-pressed=true] { background: var(--primary); color: var(--primary-foreground) }

.feedback {
  display: grid;
  flex-basis: 100%;
  gap: 0.25rem;
  padding: 0.5rem 0.75rem;
  border-radius: var(--radius);
  background: var(--destructive-soft);
  overflow-wrap: anywhere;
}
.feedback li::marker { color: var(--destructive) }
.feedback > * { margin: 0 }
.feedback small { font-weight: 600 }
.feedback q { font-style: italic }

@media (width < 40rem) {
  .outcomes { flex-basis: 100% }
  .outcomes > button { flex: 1 }
}
