.doubts {
  padding: 0.875rem 1rem;
  border-radius: var(--radius);
  background: var(--highlighter);
  font-size: 0.875rem;
}

ul { margin: 0; padding: 0; list-style: none }
li { margin: 0.25rem 0 0 }
a { color: var(--ink) }
