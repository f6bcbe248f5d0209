@import "stet/look";

/* The build works out the page's colors from this one. */
@palette { color: #14624a; gray: warm }

:root {
  --radius: 0.625rem;
  --font-heading: "Iowan Old Style", "Palatino Linotype", Palatino, Georgia, serif;
  --gold: light-dark(#a97c1f, #dcb55c);
}

/* Signing in */

.doorway { padding-block-start: 12vh }
.sign-in { width: 100%; max-width: 24rem; margin-inline: auto; border-block-start: 4px solid var(--gold) }
.sign-in hgroup { display: grid; justify-items: center; text-align: center }
.sign-in hgroup svg { width: 2.5rem; height: 2.5rem; color: var(--primary-text) }
.signed-out { visibility: hidden }
.sign-in-again { width: 26rem; border: 0; background: none; box-shadow: none }
.sign-in-again[open] { display: grid; gap: 1rem }
.sign-in-again > .row { order: -1 }
.sign-in-again::backdrop { background: var(--background) }

/* The frame */

.brand { font-family: var(--font-heading); font-size: 1.15rem }
.account { flex-wrap: nowrap; justify-content: space-between }
.account > a { display: flex; gap: 0.5rem; align-items: center; min-width: 0; color: inherit; text-decoration: none }

/* Parts of several screens */

.slim { max-width: 28rem }
.tiles { display: grid; gap: 1rem; grid-template-columns: repeat(auto-fill, minmax(min(19rem, 100%), 1fr)) }
.tiles > .card > footer { margin-block-start: auto }
.points { margin: 0; padding-inline-start: 1.1rem; list-style: disc }
.points > li::marker { color: var(--gold) }
.pair { display: grid; grid-template-columns: 1fr 1fr; gap: 1rem }
.retired { background: var(--muted); color: var(--muted-foreground) }
a.card { color: inherit; text-decoration: none }
a.card:hover { border-color: var(--ring) }
.badge.waiting { background: var(--warning-soft); color: var(--warning) }
.with-aside { display: grid; gap: 2rem; margin-block-start: 2rem; align-items: start }
.parts { display: grid; gap: 2rem }

@media (width >= 68rem) {
  .with-aside { grid-template-columns: minmax(0, 1fr) 18rem }
}

.badge.blank { background: none; color: var(--muted-foreground); font-weight: 400 }
.statuses > li { flex-wrap: wrap }
.badge.nearly { background: none; color: var(--success); box-shadow: inset 0 0 0 1px var(--success-mark) }
.matrix a { text-decoration: none }
progress { width: 100% }
