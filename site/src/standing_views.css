.condition {
  display: grid;
  gap: .75rem;
  align-content: start;
  padding: .9rem 1rem 1.1rem;
  border-radius: var(--radius);
  background: color-mix(in oklab, var(--primary) 7%, var(--card));
}
.condition.met { background: color-mix(in oklab, var(--earned) 12%, var(--card)) }
.terms { font-family: var(--font-heading); font-size: 1.1rem; font-style: italic; line-height: 1.3 }

.meters { display: grid; gap: .75rem 1.75rem; grid-template-columns: repeat(auto-fit, minmax(min(16rem, 100%), 1fr)) }
.meter { display: grid; grid-template-columns: auto 1fr auto; align-items: center; gap: .4rem .5rem }
.meter small { color: var(--muted-foreground) }
.meter progress { --bar: var(--primary); grid-column: 1 / -1; width: 100%; height: .5rem; background: color-mix(in oklab, var(--bar) 16%, transparent) }
.meter.reached progress { --bar: var(--earned) }
progress::-webkit-progress-bar { height: 100%; background: none }
progress::-webkit-progress-value { height: 100%; background: var(--bar) }
progress::-moz-progress-bar { background: var(--bar) }
