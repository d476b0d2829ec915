@import "stet/look";

/* Ink on warm paper, like a court's docket. */
@palette { color: #4b3f9e; gray: warm }

:root {
  --font-heading: "Iowan Old Style", "Palatino Linotype", Charter, Georgia, "Liberation Serif", serif;
  --font-size: 15px;
  --earned: #d98a0b;
}

h1 { font-size: 2rem }
h2 { font-size: 1.45rem }
h1, h2, h3 { font-family: var(--font-heading); overflow-wrap: anywhere }

/* These are spaced by their grids. */
:is(.request-card, .asks, .record, .condition) :is(header, h3, p, figure) { margin: 0 }

/* The frame */
.brand { font-family: var(--font-heading); font-size: 1.15rem; white-space: nowrap }
.brand em, .welcome em { color: var(--primary-text) }
.me { display: flex; align-items: center; gap: .5rem; color: inherit; text-decoration: none; line-height: 1.2 }
.me small { display: block }
.two-columns { display: grid; margin-top: .5rem; gap: 2rem 3rem; align-items: start; grid-template-columns: minmax(0, 1fr) }
:is(section, .condition) + .two-columns { margin-top: 1.5rem }
@media (min-width: 56rem) { .two-columns { grid-template-columns: repeat(2, minmax(0, 1fr)) } }

/* Requests */
.cards { display: grid; gap: 1rem; padding: 0; list-style: none }
.tiles { grid-template-columns: repeat(auto-fill, minmax(min(24rem, 100%), 1fr)) }
.search { flex: 0 1 18rem; width: auto }
.request-card { display: grid; align-content: start; gap: .9rem }
.request-card > header { display: flex; justify-content: space-between; align-items: start; gap: 1rem }
.request-card h3 { font-size: 1.25rem }
.request-card h3 a { color: inherit; text-decoration: none }
.request-card h3 a:hover { color: var(--primary-text); text-decoration: underline }
.asks { display: grid; gap: 1.25rem; padding: 0; list-style: none }
.asks > li { display: grid; grid-template-columns: auto minmax(0, 1fr); gap: .15rem .75rem }
.asks > li > :first-child { grid-row: span 2 }
.asks > li > :not(:first-child) { grid-column: 2 }
.cards:empty, .list:empty, .asks:empty { display: none }
.record { padding: 0; list-style: none }
.byline { display: flex; flex-wrap: wrap; align-items: baseline; gap: 0 .6rem; color: var(--muted-foreground); font-size: .875rem }
.byline strong { color: var(--foreground) }
.written { white-space: pre-wrap; overflow-wrap: anywhere }

/* The desk */
.tight { --gap: .5rem }
.loose { --gap: 2.25rem }
.loose > * { --gap: 1rem }
.asking-company h3 { font-size: 1.15rem }
.asking-company > div + div { margin-top: .6rem }
.due { border-color: color-mix(in oklab, var(--earned) 55%, var(--border)) }
.due > header { flex-wrap: wrap }
.side-by-side { display: grid; gap: 1rem; grid-template-columns: repeat(auto-fit, minmax(min(20rem, 100%), 1fr)) }
.entry a { font-weight: 600; overflow-wrap: anywhere }
.entry a:not(:hover) { text-decoration: none }
.entry :is(a, small) { white-space: normal }
.entry > span { white-space: nowrap }

/* Forms */
textarea { min-height: 5.5rem }
.field { display: grid; gap: .3rem; align-content: start }
.field input { width: 100% }
fieldset.bare { padding: 0; border: 0 }
.condition-fields { display: grid; gap: 1rem; grid-template-columns: repeat(auto-fit, minmax(13.5rem, 1fr)) }
.short-form { max-width: 28rem }

/* Tables */
.person { display: flex; align-items: center; gap: .75rem }
.two-lines { display: grid; line-height: 1.3 }

/* Signing in */
.welcome { align-items: center; min-height: 80dvh }
.welcome h1 { font-size: clamp(2.5rem, 6vw, 3.75rem) }
.sign-in { width: 100%; max-width: 24rem; margin-inline: auto }
.signed-out { visibility: hidden }
.sign-in-again { width: 26rem; border: 0; background: none; box-shadow: none }
.sign-in-again[open] { display: grid; gap: 1rem }
.sign-in-again > .row { order: -1 }
.sign-in-again::backdrop { background: var(--background) }
fieldset[name=code] { display: contents }
