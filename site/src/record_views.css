li { position: relative; display: grid; gap: .45rem; padding-block: .2rem 1.5rem; padding-inline-start: 2.75rem }
li:last-child { padding-block-end: 0 }

/* This is the line from each decision down to the one before it. */
li:not(:last-child)::before {
  content: "";
  position: absolute;
  inset-block: 2rem .25rem;
  inset-inline-start: .85rem;
  border-inline-start: 2px solid var(--border);
}

.marker {
  position: absolute;
  inset-block-start: 0;
  inset-inline-start: 0;
  display: grid;
  place-items: center;
  width: 1.8rem;
  height: 1.8rem;
  border-radius: 50%;
  background: var(--muted);
  color: var(--muted-foreground);
}
li:first-child .marker { background: var(--primary); color: var(--primary-foreground) }

.terms { font-family: var(--font-heading); font-size: 1.05rem; font-style: italic }
