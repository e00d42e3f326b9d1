@import "stet/look";

@palette { color: #1d5c96; gray: cool }

:root { --radius: 0.5rem }

.account { display: flex; align-items: center; gap: 0.5rem; color: inherit; text-decoration: none }

/* What someone has written keeps its line breaks. */
.typed { white-space: pre-wrap; overflow-wrap: anywhere }
.excerpt { display: -webkit-box; -webkit-box-orient: vertical; -webkit-line-clamp: 2; overflow: hidden; overflow-wrap: anywhere }

.with-aside, .halves { display: grid; grid-template-columns: minmax(0, 1fr); gap: 1rem; align-items: start }
@media (width >= 62rem) {
  .with-aside { grid-template-columns: minmax(0, 1fr) 21rem }
  .halves { grid-template-columns: repeat(2, minmax(0, 1fr)) }
}

/* Each stage of a repair has a color. */
.stage-reported { --stage: var(--primary-text) }
.stage-quoted { --stage: light-dark(#b86a00, #f0b35c) }
.stage-accepted, .stage-completed { --stage: light-dark(#1a8049, #6fd39a) }
.stage-declined { --stage: light-dark(#b3372f, #f08a82) }
.stage-canceled { --stage: var(--muted-foreground) }
.badge.stage { color: color-mix(in oklab, var(--stage) 80%, var(--foreground)); background: color-mix(in oklab, var(--stage) 13%, var(--card)) }

.next-step {
  display: flex; flex-wrap: wrap; align-items: center; justify-content: space-between; gap: 0.75rem 1.5rem;
  padding: 1rem 1.25rem; border: 1px solid color-mix(in oklab, var(--stage) 35%, var(--card));
  border-radius: calc(var(--radius) * 1.5); background: color-mix(in oklab, var(--stage) 8%, var(--card));
}
.next-step .row > :is(a, button):not(.primary, .ghost) { border: 1px solid var(--border); background: var(--card) }

.repairs .stage { justify-content: center; min-width: 9.5rem }
.repairs .excerpt { font-weight: 500; text-decoration: none }

@media (width < 40rem) {
  .next-step .row { flex-direction: column-reverse; align-items: stretch; width: 100% }
  .repairs > li { flex-wrap: wrap; justify-content: space-between }
  .repairs > li > div { flex-basis: 100% }
}

@media print {
  .next-step .row, .message-form { display: none }
}

/* Headings and cards */
.titled { display: flex; align-items: center; gap: 0.875rem; margin-inline-end: auto; min-width: 0; overflow-wrap: anywhere }
.kind-icon {
  display: grid; place-items: center; flex: none; width: 3rem; height: 3rem; border-radius: var(--radius);
  color: var(--primary-text); background: color-mix(in oklab, var(--primary) 12%, var(--card));
}
.kind-icon svg { width: 1.625rem; height: 1.625rem }
.cards { display: grid; grid-template-columns: repeat(auto-fill, minmax(min(24rem, 100%), 1fr)); gap: 1rem }
.appliance-card { display: flex; flex-direction: column }
.appliance-card > button { position: relative; align-self: start; margin-top: auto }
.card:has(.whole-card) { position: relative }
.card:has(.whole-card):hover { border-color: var(--primary) }
.whole-card { color: inherit; text-decoration: none }
.whole-card::after { content: ""; position: absolute; inset: 0 }

/* Names and values, side by side or one to a line */
.facts { display: flex; flex-wrap: wrap; gap: 0.75rem 2.5rem; margin-bottom: 1.25rem }
.facts dt { color: var(--muted-foreground); font-size: 0.8125rem; font-weight: 400 }
.facts dd { margin: 0; overflow-wrap: anywhere }
.ledger { display: grid; grid-template-columns: 1fr; gap: 0.5rem }
.ledger > div { display: flex; align-items: center; flex-wrap: wrap; justify-content: space-between; gap: 0 1rem }
.ledger dt { font-size: inherit }
.ledger dd { display: flex; margin: 0; font-variant-numeric: tabular-nums }
:is(.extras, .copies, .appliance-history) > li > div { display: grid; overflow-wrap: anywhere }
:is(.extras, .copies, .appliance-history) small { white-space: normal }
.two-lines { display: grid }
.two-lines small { color: var(--muted-foreground); font-weight: 400 }

/* Forms */
.sheet { max-width: 44rem }
.sheet > .muted { margin-block: -0.5rem 0 }
.sheet h2:not(:first-child) { margin-top: 0.75rem }
.field { display: grid; gap: 0.375rem }
.pair { display: grid; grid-template-columns: repeat(auto-fit, minmax(min(15rem, 100%), 1fr)); gap: 1rem; align-items: start }
.copies { max-height: 12rem; overflow-y: auto }
.picker { display: flex; flex-wrap: wrap; gap: 0.25rem }
.picker > input { flex: 1; min-width: 0 }
.picker > button { flex: none }
.picker > .field-error { order: 1; flex-basis: 100% }
.work-row { display: grid; grid-template-columns: minmax(0, 1fr) 6.5rem 6.5rem auto; gap: 0.5rem; align-items: start }
.work-row > strong { align-self: end; padding-block: 0.375rem; overflow-wrap: anywhere }
.work-row > button { margin-top: 1.625rem }
@media (width < 40rem) {
  .work-row { grid-template-columns: 1fr 1fr auto }
  .work-row > :first-child { grid-column: 1 / -1 }
}

/* Signing in */
.sign-in { width: 100%; max-width: 24rem; margin-inline: auto }
.signed-out { visibility: hidden }
.sign-in-again { width: 26rem; border: 0; background: none; box-shadow: none }
.sign-in-again[open] { display: grid; gap: 1rem }
.sign-in-again > .row { order: -1 }
.sign-in-again::backdrop { background: var(--background) }
fieldset[name=code] { display: contents }
