.signature-block {
  display: flex;
  flex-wrap: wrap;
  align-items: center;
  gap: 1rem;
  margin-top: 1.5rem;
  padding-top: 1.25rem;
  border-top: 1px solid var(--rule);
}

.waiting { width: 100%; margin: 0; color: var(--muted-foreground) }
.gaps { display: flex; flex-wrap: wrap; align-items: center; gap: 0.375rem }

#next { margin-left: auto }
