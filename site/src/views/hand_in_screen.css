.recipient {
  display: grid;
  grid-template-columns: minmax(0, 1fr);
  gap: 0.75rem;
  padding: 1.25rem clamp(1rem, 3vw, 1.5rem);
  border-radius: 3px;
  outline: none;
  background: var(--paper);
  box-shadow: 0 1px 2px #2b1d0a2e;
}

header, li, .offer { display: flex; flex-wrap: wrap; align-items: center; gap: 0.375rem 1rem }
h2 { margin: 0 auto 0 0; font-size: 1.5rem }
.recipient > p { margin: 0 }

.verdict { color: var(--muted-foreground); font-weight: 600 }
.is-not_handed_in { color: var(--ink) }
.is-up_to_date { color: var(--signed) }
.is-out_of_date, .differing { color: var(--withdrawn) }

ul { margin: 0; padding: 0; border-bottom: 1px solid var(--rule); list-style: none }
li { margin: 0; padding-block: 0.5rem; border-top: 1px solid var(--rule) }
.document { margin-right: auto; font: 1.125rem / 1.4 var(--font-heading) }
small, .left, .handed-in { color: var(--muted-foreground) }
a { color: var(--ink) }

.offer { padding: 0.75rem; border-radius: var(--radius); background: var(--ink-wash) }
.offer small { flex: 1 1 14rem; color: var(--foreground) }

@media screen {
  .printed-packet { display: none }
}
