.rail { display: grid; gap: 0.25rem }

a {
  display: grid;
  grid-template-columns: 1fr auto;
  gap: 0.2rem 0.75rem;
  align-items: center;
  padding: 0.65rem 0.75rem;
  border-radius: var(--radius);
  color: inherit;
  text-decoration: none;
}

a:hover { background: color-mix(in srgb, var(--paper) 55%, transparent) }
a[aria-current] { background: var(--paper); box-shadow: 0 1px 2px #2b1d0a24 }

strong { grid-column: 1 / -1; font-size: 0.875rem; font-weight: 600; white-space: nowrap }
.set-aside strong { color: var(--muted-foreground); font-weight: 400 }

.ticks { display: flex; gap: 2px }

i {
  width: 0.45rem;
  height: 0.3rem;
  border-radius: 1px;
  background: color-mix(in srgb, var(--foreground) 17%, transparent);
  transition: background 0.3s, scale 0.2s;
}

i.answered { background: var(--ink) }
i.lit { scale: 1 2.2 }
