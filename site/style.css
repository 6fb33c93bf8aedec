@import "stet/look";

/* The blue of a rooftop water tank, on warm plaster. Green, amber and red are kept for promises. */
@palette { color: #1b5fa6; gray: warm }

:root { --radius: 0.625rem }

h1 { font-weight: 750; letter-spacing: -0.02em }
.card.narrow { max-width: 34rem }

.sign-in { width: 100%; max-width: 24rem; margin-inline: auto }
.signed-out { visibility: hidden }
.sign-in-again { width: 26rem; border: 0; background: none; box-shadow: none }
.sign-in-again[open] { display: grid; gap: 1rem }
.sign-in-again > .row { order: -1 }
.sign-in-again::backdrop { background: var(--background) }
fieldset[name=code] { display: contents }
