@import "stet/look";

/* Ink on warm paper, like a court's docket. */
@palette { color: #4b3f9e; gray: warm }

:root { --font-heading: "Iowan Old Style", "Palatino Linotype", Charter, Georgia, serif }

/* The frame */
.brand { font-family: var(--font-heading); font-size: 1.15rem; white-space: nowrap }
.brand em { color: var(--primary-text) }
.me { display: flex; align-items: center; gap: .5rem; color: inherit; text-decoration: none; line-height: 1.2 }

/* Forms */
.field { display: grid; gap: .3rem; align-content: start }
.short-form { max-width: 28rem }

/* Tables */
.person { display: flex; align-items: center; gap: .75rem }
.person > div { display: grid; line-height: 1.3 }

/* Signing in */
.sign-in { width: 100%; max-width: 24rem; margin-inline: auto }
.signed-out { visibility: hidden }
.sign-in-again { width: 26rem; border: 0; background: none; box-shadow: none }
.sign-in-again[open] { display: grid; gap: 1rem }
.sign-in-again > .row { order: -1 }
.sign-in-again::backdrop { background: var(--background) }
fieldset[name=code] { display: contents }
