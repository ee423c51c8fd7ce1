.title { display: flex; flex-wrap: wrap; align-items: center; justify-content: space-between; gap: 1rem }

.title { margin-block: 2rem }
.title p { margin: 0; color: var(--muted-foreground); font: italic 1.25rem var(--font-heading) }
.title h2 { margin: 0; font-size: clamp(2rem, 8cqi, 3.5rem); line-height: 1.1 }

.seal {
  display: grid;
  place-content: center;
  justify-items: center;
  width: 7rem;
  height: 7rem;
  border: 5px double;
  border-radius: 50%;
  color: var(--signed);
  font: 700 0.75rem var(--font-sans);
  letter-spacing: 0.1em;
  text-transform: uppercase;
  rotate: -10deg;
}

.seal :global(svg) { width: 2.25rem; height: 2.25rem }

.addressee { font: 600 1.5rem var(--font-heading) }

.sample { margin: 0 0 1.5rem; color: var(--withdrawn); font: 600 1rem var(--font-sans) }

.detail { margin: 0 0 0.25rem; font: 1.125rem / 1.4 var(--font-heading) }
.detail + ol { margin-top: 1.5rem }

ol { margin: 0; padding: 0; list-style: none }

li {
  display: flex;
  flex-wrap: wrap;
  align-items: baseline;
  justify-content: space-between;
  gap: 0 1rem;
  margin: 0;
  padding-block: 0.5rem;
  border-top: 1px solid var(--rule);
}

li span { min-width: 14rem; font: 1.125rem / 1.4 var(--font-heading) }
li small { color: var(--muted-foreground) }

footer { margin-top: 2.5rem; break-inside: avoid }

@media print {
  .signed-copy { break-before: page }
}
