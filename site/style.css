@import "stet/look";

/* The build works out the page's colors from this one. */
@palette { color: #14624a; gray: warm }

:root {
  --radius: 0.625rem;
  --font-heading: "Iowan Old Style", "Palatino Linotype", Palatino, Georgia, serif;
  --gold: light-dark(#a97c1f, #dcb55c);
}

/* Signing in */

.doorway > :first-child { margin-block-start: 12vh }
.sign-in { width: min(100% - 2rem, 24rem); margin: 12vh auto 2rem }
.sign-in-again .sign-in { width: 100%; margin-block: 0 }
.sign-in .primary { width: 100% }
.sign-in hgroup { display: grid; gap: 0.25rem; justify-items: center; text-align: center }
.sign-in hgroup svg { width: 2.5rem; height: 2.5rem; color: var(--primary-text) }
.signed-out { visibility: hidden }
.sign-in-again { width: 26rem; border: 0; background: none; box-shadow: none }
.sign-in-again[open] { display: grid; gap: 1rem }
.sign-in-again > .row { order: -1 }
.sign-in-again::backdrop { background: var(--background) }

/* The frame */

.shell > header {
  --sidebar: #0d3b2e;
  --background: #0d3b2e;
  --accent: #1b5845;
  --secondary: #1b5845;
  --selected: #1b5845;
  --border: #1b5845;
  --muted-foreground: #b5cfc4;
  --primary: #dcb55c;
  --primary-foreground: #0d3b2e;
  --primary-text: #e8c978;
  --ring: #e8c978;
  background: var(--sidebar);
}
.brand { font-family: var(--font-heading); font-size: 1.15rem }
.account { flex-wrap: nowrap; justify-content: space-between }
.account > a { display: flex; gap: 0.5rem; align-items: center; min-width: 0; color: inherit; text-decoration: none }
main.flow > section { border-block-start: 1px solid var(--border) }

/* Layout */

.stack > * { margin-block: 0 }
.slim { max-width: 28rem }
.pair { display: grid; grid-template-columns: 1fr 1fr; gap: 1rem }
.parts { display: grid; gap: 2.5rem }
.tiles { display: grid; gap: 1rem; grid-template-columns: repeat(auto-fill, minmax(min(19rem, 100%), 1fr)) }
.tiles > .card { display: flex; flex-direction: column }
.tiles > .card > footer { margin-block-start: auto }
.with-aside { display: grid; gap: 2rem; margin-block-start: 2rem; align-items: start }

@media (width >= 68rem) {
  .with-aside { grid-template-columns: minmax(0, 1fr) 18rem }
}

/* Parts of several screens */

a.card { color: inherit; text-decoration: none }
a.card:hover { border-color: var(--ring) }
a.card > svg { width: 1.75rem; height: 1.75rem; color: var(--gold) }
.retired { background: var(--muted); color: var(--muted-foreground) }
progress { width: 100% }

.list > li { align-items: center }
.statuses > li { flex-wrap: wrap }
.points { margin: 0; padding-inline-start: 1.1rem; list-style: disc }
.points > li::marker { color: var(--gold) }

.badge.season { white-space: normal; overflow-wrap: anywhere }
.badge.waiting { background: var(--warning-soft); color: var(--warning) }
.badge.blank { background: none; color: var(--muted-foreground); font-weight: 400 }
.badge.nearly { background: none; color: var(--success); box-shadow: inset 0 0 0 1px var(--success-mark) }

/* A table with a column for each topic. Titles wrap, so that more of them fit. */
.matrix thead th { white-space: normal; padding-block: 0.375rem }
.matrix a { text-decoration: none }
.matrix td.wrap { min-width: 8rem }
