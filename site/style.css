@import "stet/look";

/* The green of a painted duka front. */
@palette { color: #17683a; gray: warm }

.sign-in { width: 100%; max-width: 24rem; margin-inline: auto }
.sign-in button { width: 100%; min-height: 2.5rem }
.signed-out { visibility: hidden }
.sign-in-again { width: 26rem; border: 0; background: none; box-shadow: none }
.sign-in-again[open] { display: grid; gap: 1rem }
.sign-in-again > .row { order: -1 }
.sign-in-again::backdrop { background: var(--background) }
fieldset[name=code] { display: contents }
.short-form, .forms > form { max-width: 30rem }
.search { max-width: 20rem }
.forms { align-items: start }
.back { display: inline-flex; align-items: center; gap: 0.25rem; justify-self: start; text-decoration: none }
.back + * { margin-top: 0.5rem }

:root {
  --font-size: 15px;

  /* Each thing that can happen to an item has one color, on every screen. */
  --covered: var(--primary-text);
  --upgraded: #e8a80c;
  --skipped: var(--destructive);
}

/* A main column with a basket beside it, or below it on a phone. */
.with-basket { display: grid; grid-template-columns: minmax(0, 1fr); align-items: start; gap: 2rem; max-width: none; margin-top: 1.5rem }

@media (width >= 60rem) {
  .with-basket { grid-template-columns: minmax(0, 1fr) 23rem }
}
.order-links { display: grid; grid-template-columns: minmax(0, 1fr); gap: 0.6rem }
.empty { border: 1px dashed var(--input); border-radius: 0.75rem; max-width: none }

/* On a phone, a toast stays clear of the bar along the bottom. */
@media (width < 40rem) {
  .toasts { --toasts-inset: auto 1rem 4.5rem auto }
}
