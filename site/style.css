@import "stet/look";

/* The build works out the page's colors from this one. `stet doc PAGE-PARTS.look` has the other settings, and the classes. */
@palette { color: #3f51b5 }

.sign-in { width: 100%; max-width: 24rem; margin-inline: auto }
.signed-out { visibility: hidden }
.sign-in-again { width: 26rem; border: 0; background: none; box-shadow: none }
.sign-in-again[open] { display: grid; gap: 1rem }
.sign-in-again > .row { order: -1 }
.sign-in-again::backdrop { background: var(--background) }
fieldset[name=code] { display: contents }

.account-link { display: flex; align-items: center; gap: 0.5rem; color: inherit; text-decoration: none }
.form-dialog { width: 32rem }
.hint { display: block; margin-top: 0.35rem; color: var(--muted-foreground) }
.description { max-width: 48rem; white-space: pre-line; overflow-wrap: anywhere }

/* Each standing has one color, on every screen. */
.held { --ink: var(--warning); --wash: var(--warning-soft); --fill: var(--warning-mark) }
.running { --ink: var(--primary-text); --wash: var(--selected); --fill: var(--chart-1) }
.ended { --ink: var(--destructive); --wash: var(--destructive-soft); --fill: var(--destructive) }
.quiet { --ink: var(--muted-foreground); --wash: var(--secondary) }
.done { --ink: var(--success); --wash: var(--success-soft); --fill: var(--success-mark) }

/* An icon in a circle, at the start of a row. */
.mark {
  display: grid;
  flex: none;
  place-items: center;
  width: 2rem;
  height: 2rem;
  border-radius: 50%;
  background: var(--wash, var(--secondary));
  color: var(--ink, var(--muted-foreground));
}
.badge.standing { background: var(--wash); color: var(--ink) }

/* A table cell with a line of small print. */
.two-lines { display: grid; justify-items: start; gap: 0.1rem }
.two-lines a { color: inherit; font-weight: 600; text-decoration: none }
.two-lines a:hover { text-decoration: underline }
.two-lines small { color: var(--muted-foreground); font-weight: 400 }

/* The look cuts a row's small print short, but here it holds deadlines and the names of teams. */
.list small { overflow: visible; white-space: normal; overflow-wrap: anywhere }

small.out-of-reach { color: var(--destructive); font-weight: 500 }
.out-of-reach svg { margin-inline-end: 0.3em; vertical-align: -0.15em }

/* A mark, some words, and an aside that goes under them on a phone. */
.list > .entry { display: grid; grid-template-columns: auto minmax(0, 1fr) auto; align-items: center; gap: 0.5rem 0.75rem }
.entry > .row { --gap: 0.75rem }

.flow section { border-top: 1px solid var(--border) }
.stats { margin-block: 1.5rem }

@media (max-width: 40rem) {
  .list > .entry { grid-template-columns: auto minmax(0, 1fr); align-items: start }
  .entry > :nth-child(3) { grid-column: 2; justify-self: start }
  .stats dt + dd { font-size: 1.4rem }
}
