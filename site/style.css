@import "stet/look";

/* The build works out the page's colors from this one. `stet doc PAGE-PARTS.look` has the other settings, and the classes. */
@palette { color: #3f51b5 }

.sign-in { width: 100%; max-width: 24rem; margin-inline: auto }
.signed-out { visibility: hidden }
.sign-in-again { width: 26rem; border: 0; background: none; box-shadow: none }
.sign-in-again[open] { display: grid; gap: 1rem }
.sign-in-again > .row { order: -1 }
.sign-in-again::backdrop { background: var(--background) }
fieldset[name=code] { display: contents }

.account-link { display: flex; align-items: center; gap: 0.5rem; color: inherit; text-decoration: none }
.form-dialog { width: 32rem }
.hint { display: block; margin-top: 0.35rem; color: var(--muted-foreground) }
.description { max-width: 48rem; white-space: pre-line; overflow-wrap: anywhere }

/* An icon in a circle, at the start of a row. Amber always means that a clock is held. */
.mark {
  display: grid;
  flex: none;
  place-items: center;
  width: 2rem;
  height: 2rem;
  border-radius: 50%;
  background: var(--secondary);
  color: var(--muted-foreground);
}
.mark.held { background: var(--warning-soft); color: var(--warning) }
.mark.done { background: var(--success-soft); color: var(--success) }
