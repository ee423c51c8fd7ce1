h2 { margin: 0; font-size: 1.25rem }
.margin > p { margin: 0.25rem 0 1rem; color: var(--muted-foreground) }
h3 { margin: 0; color: var(--ink); font: 600 0.8125rem / 1.5 var(--font-sans) }

ul { display: grid; gap: 0.5rem; margin: 0.5rem 0 0; padding: 0; list-style: none }

li {
  margin: 0;
  padding: 0.5rem 0.625rem;
  border-radius: 3px;
  background: var(--paper);
  box-shadow: 0 1px 2px #2b1d0a24;
}

header { display: flex; flex-wrap: wrap; align-items: center; justify-content: space-between }
header :global(.document-status) { font-size: 0.75rem }

a { color: var(--muted-foreground); font-size: 0.75rem; font-weight: 600; text-decoration: none }
a:hover { text-decoration: underline }

li p { margin: 0.125rem 0 0; font: 0.9375rem / 1.35 var(--font-heading); overflow-wrap: anywhere }
mark { padding: 0; background: var(--ink-wash); color: var(--ink) }

/* With no room beside the document, the note becomes a strip along the bottom. */
@media (width <= 74rem) {
  .margin { display: grid; grid-template-columns: 1fr auto; align-items: baseline; gap: 0 1rem }
  h2 { font-size: 1rem }
  h3 { grid-area: 1 / 2; font-size: 0.75rem }
  .margin > p { grid-column: 1 / -1; margin: 0; font-size: 0.8125rem }
  ul { display: none }
}
