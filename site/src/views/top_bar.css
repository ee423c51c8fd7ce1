.top-bar {
  position: var(--pinned-position);
  top: 0;
  z-index: 2;
  display: flex;
  flex-wrap: wrap;
  align-items: center;
  gap: 0.4rem 2rem;
  min-height: 3.5rem;
  padding: 0.5rem max(var(--gutter), 50% - 43rem);
  border-bottom: 1px solid var(--rule);
  background: var(--paper);
}

.wordmark { display: flex; align-items: center; gap: 0.5rem; font: 600 1.125rem var(--font-heading) }
.wordmark :global(svg) { width: 1.375rem; height: 1.375rem; color: var(--ink) }

nav { display: flex; flex-wrap: wrap; gap: 0.125rem }

a {
  padding: 0.4rem 0.75rem;
  border-radius: var(--radius);
  color: var(--muted-foreground);
  font-size: 0.875rem;
  font-weight: 600;
  text-decoration: none;
  white-space: nowrap;
}

a:hover { color: var(--foreground) }
a[aria-current] { background: var(--ink-wash); color: var(--ink) }

.tally { display: flex; flex-wrap: wrap; align-items: center; gap: 0.25rem 0.75rem; margin-left: auto; font-size: 0.875rem }
.tally strong { color: var(--withdrawn); font-weight: 600 }

.tally a {
  display: block;
  padding: 0.15rem 0.5rem;
  background: var(--withdrawn-wash);
  color: var(--withdrawn);
  font-size: inherit;
}

/* It stays in the page for screen readers, but takes no room. */
#out-of-date:not(:has(a)) { position: absolute }

.bars { display: flex; gap: 3px; width: 8rem }

i { flex: 1; height: 0.4rem; border-radius: 2px; background: var(--rule); transition: background 0.3s }
i.is-signed { background: var(--signed) }
i.is-withdrawn { background: var(--withdrawn) }

@media (width <= 74rem) {
  .wordmark { display: none }
}

@media (width <= 46rem) {
  .tally { width: 100%; font-size: 0.8125rem }
  .bars { flex: 1; width: auto }
}

@media (width <= 26rem) {
  nav { flex: 1; justify-content: space-between; gap: 0 }
  a { padding-inline: 0.25rem; font-size: 0.8125rem }
}
