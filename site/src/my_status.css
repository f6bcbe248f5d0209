.mine { width: 100%; max-width: 34rem; margin-inline: auto; font-size: 1rem }

/* This looks like a staff pass, with the same colors by day and by night. */
.pass {
  display: grid;
  gap: 0.25rem;
  padding: 1.5rem;
  border-radius: 1rem;
  border-block-end: 4px solid #dcb55c;
  background: linear-gradient(135deg, #0d4635, #17705a);
  color: #e3f1ea;
}
.pass > * { margin: 0 }
.pass h1 { color: white }
.segments { display: flex; gap: 0.25rem; margin-block: 1rem 0.25rem }
.segments > span { flex: 1; height: 0.5rem; border-radius: 1rem; background: rgb(255 255 255 / 0.22) }
.segments > .filled { background: #dcb55c }

article > header { justify-content: space-between }
article.called { border: 2px solid var(--warning-mark); background: var(--warning-soft) }
details { border: 0 }
.segmented { display: flex; width: 100% }
.segmented > button { flex: 1 }
