ul { display: grid; gap: 0.75rem; margin: 0; padding: 0; list-style: none }

li {
  display: grid;
  gap: 0.5rem;
  margin: 0;
  padding: 1rem 1.25rem;
  border-radius: 3px;
  background: var(--paper);
  box-shadow: 0 1px 2px #2b1d0a2e;
}

header { display: flex; flex-wrap: wrap; align-items: center; justify-content: space-between; gap: 0.5rem }
h2 { margin: 0; font-size: 1.25rem }
