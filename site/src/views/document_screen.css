.workbench {
  display: grid;
  grid-template-columns: 14.5rem minmax(0, 50rem) 17.5rem;
  justify-content: center;
  align-items: start;
  gap: 1.25rem;
  padding: 1.75rem var(--gutter) 6rem;
}

.beside { position: sticky; top: 5.25rem; max-height: calc(100dvh - 6rem); overflow-y: auto; padding: 3px }

.unbroken { white-space: nowrap }
.figure { font-weight: 600 }

/* Advice floats, so this starts below the clause's and holds its own. */
.source {
  display: flow-root;
  clear: both;
  margin-top: 0.25rem;
  padding-left: 0.75rem;
  border-left: 2px solid var(--rule);
}

.source small { color: var(--muted-foreground); font: 0.8125rem var(--font-sans) }

@media (width <= 74rem) {
  .workbench { grid-template-columns: 14.5rem minmax(0, 50rem) }

  /* The list stops short of the note, which would cover its last link. */
  .beside:not(.note) { max-height: calc(100dvh - 10rem) }

  .beside.note {
    position: fixed;
    inset: auto 0 0;
    padding: 0.5rem 1rem;
    border-top: 1px solid var(--rule);
    background: var(--ink-wash);
  }
}

@media (width <= 52rem) {
  .workbench { grid-template-columns: minmax(0, 1fr); gap: 0.75rem; padding-top: 0.75rem }

  /* On a phone, the desk and each document's Next link take the list's place. */
  .beside:not(.note) { display: none }
}

@media print {
  .workbench { display: block; padding: 0 }
}
