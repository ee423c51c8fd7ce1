.review { width: min(48rem, 100vw - 1rem); max-width: none; padding: 0; gap: 0; background: var(--paper) }
.review :global(.paper) { padding-block: 1.75rem; box-shadow: none; outline: none }
.review :global(.clause > p) { line-height: 1.55 }
.review :global(.doubts) { margin-block: 1.25rem }

.made-up {
  margin-block: 1.25rem;
  padding: 0.875rem 1rem;
  border-radius: var(--radius);
  background: var(--ink-wash);
  font-size: 0.875rem;
}

/* The field is pinned in view, so focusing it doesn't scroll past the words that she has to read.
   On a short page it would cover them, so style.css leaves it at their end. */
form {
  position: var(--pinned-position);
  bottom: 0;
  display: flex;
  flex-flow: row wrap;
  align-items: end;
  gap: 0.375rem 0.5rem;
  max-width: none;
  margin: 0;
  padding: 1rem clamp(1.25rem, 3.6vw, 3rem);
  border-top: 1px solid var(--rule);
  background: var(--desk);
}

label, small { width: 100% }

/* The note has her name, which may be of any length. */
small {
  max-height: var(--pinned-text-height);
  overflow-y: var(--pinned-text-overflow);
  color: var(--muted-foreground);
  overflow-wrap: anywhere;
}

.refusal { color: var(--withdrawn); font-weight: 600 }

input {
  flex: 1 1 16rem;
  width: auto;
  min-width: 0;
  height: 3.25rem;
  padding: 0 0.75rem;
  background: var(--paper);
}

button { height: 3.25rem; padding-inline: 1.25rem }

@media (width <= 34rem) {
  input { flex-basis: 100% }
  button { flex: 1; height: 2.75rem }
}
