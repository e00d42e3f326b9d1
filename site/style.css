@import "stet/look";

@palette { color: #1d5c96; gray: cool }

:root { --radius: 0.5rem }

.account { display: flex; align-items: center; gap: 0.5rem; color: inherit; text-decoration: none }

/* Forms */
.sheet { max-width: 44rem }
.sheet h2:not(:first-child) { margin-top: 0.75rem }
.field { display: grid; gap: 0.375rem }
.pair { display: grid; grid-template-columns: repeat(auto-fit, minmax(min(15rem, 100%), 1fr)); gap: 1rem; align-items: start }

/* Signing in */
.sign-in { width: 100%; max-width: 24rem; margin-inline: auto }
.signed-out { visibility: hidden }
.sign-in-again { width: 26rem; border: 0; background: none; box-shadow: none }
.sign-in-again[open] { display: grid; gap: 1rem }
.sign-in-again > .row { order: -1 }
.sign-in-again::backdrop { background: var(--background) }
fieldset[name=code] { display: contents }
