.withdrawal {
  margin-block: 1.25rem;
  padding: 0.875rem 1rem;
  border-radius: var(--radius);
  border: 1px solid color-mix(in srgb, var(--withdrawn) 45%, transparent);
}

.withdrawal > p { margin: 0 0 0.5rem; color: var(--withdrawn); font-size: 0.875rem }

.changes { font: 1rem / 1.6 var(--font-heading); overflow-wrap: anywhere }
