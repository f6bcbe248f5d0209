.draw { justify-items: center; align-items: center; text-align: center; padding-block: 2rem }
.draw > :global(svg) { width: 2.5rem; height: 2.5rem; color: var(--gold) }
.draw > button { align-self: center; justify-self: center; min-height: 2.75rem; padding-inline: 1.5rem }
.draw > p { max-width: 26rem }

.called { display: grid; gap: 0.5rem; margin: 0; padding: 0; list-style: none }
.sign-off > p { font-weight: 600 }

.verdict {
  display: flex;
  gap: 1rem;
  align-items: center;
  margin-block-end: 1rem;
  padding: 1rem 1.25rem;
  border-radius: var(--radius);
  background: var(--success-soft);
  color: var(--success);
}
.verdict.sent_back { background: var(--destructive-soft); color: var(--destructive) }
.verdict.rechecks_done { background: var(--secondary); color: var(--foreground) }
.verdict > :global(svg) { flex: none; width: 2rem; height: 2rem }
.verdict p { color: var(--foreground) }
