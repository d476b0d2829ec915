.company-names { display: flex; flex-wrap: wrap; gap: .35rem; padding: 0; list-style: none }

.reasoning {
  display: grid;
  gap: .35rem;
  align-content: start;
  padding: .8rem 1rem;
  border: 1px dashed var(--input);
  border-radius: var(--radius);
}
.reasoning figcaption {
  display: flex;
  align-items: center;
  gap: .4rem;
  color: var(--muted-foreground);
  font-size: .8rem;
  font-weight: 600;
}
