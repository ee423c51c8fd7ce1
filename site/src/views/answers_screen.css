.answers { max-width: 72rem }

header { display: flex; flex-wrap: wrap; align-items: end; justify-content: space-between; gap: 1rem }

.questions {
  --row-background: var(--paper);
  --background: var(--paper);
  margin-inline: 0;
  padding: 0.5rem 1rem;
  border-radius: 3px;
  background: var(--paper);
  box-shadow: var(--paper-shadow);
}

.answer { min-width: 0; font: 1.0625rem var(--font-heading) }

/* On a phone each row is a card, and this gives the answer a whole line of it. */
@media (width <= 40rem) {
  .questions :global(td) { flex-basis: 100%; min-width: 0 }
}

.uses { display: flex; flex-wrap: wrap; gap: 0.25rem }

a {
  display: inline-flex;
  align-items: center;
  gap: 0.25rem;
  padding: 0.1rem 0.5rem 0.1rem 0.35rem;
  border: 1px solid var(--rule);
  border-radius: 1rem;
  color: inherit;
  font-size: 0.75rem;
  text-decoration: none;
  white-space: nowrap;
}

a:hover { border-color: var(--ink) }
a:has(:global(.is-withdrawn)) { background: var(--withdrawn-wash); color: var(--withdrawn) }
