.report { display: grid; gap: 1.5rem 3rem; grid-template-columns: repeat(auto-fit, minmax(min(19rem, 100%), 1fr)); align-items: start }
.flagged { border-color: var(--destructive) }

dl { display: flex; flex-wrap: wrap; gap: 0.5rem 1.25rem; margin: 0 }
dl > div { display: grid }
dt { color: var(--muted-foreground); font-size: 0.75rem; font-weight: 400 }
dd { margin: 0; font-size: 1.25rem; font-weight: 600 }
h3 { color: var(--muted-foreground); font-size: 0.8125rem; font-weight: 400 }

.checks { display: flex; flex-wrap: wrap; gap: 0.25rem; margin: 0; padding: 0; list-style: none }
.checks > li { margin: 0 }
.checks a { display: grid; place-items: center; width: 1.75rem; height: 1.75rem; border-radius: 0.375rem; background: var(--success-soft); color: var(--success) }
.checks .sent-back a { background: var(--destructive-fill); color: var(--destructive-foreground) }

.missed { display: grid; grid-template-columns: 1fr auto; gap: 0.25rem 1rem }
.missed > bdi { justify-self: start }
.bar { grid-column: 1 / -1; height: 0.375rem; border-radius: 1rem; background: var(--secondary) }
.bar > div { height: 100%; border-radius: inherit; background: var(--destructive) }
