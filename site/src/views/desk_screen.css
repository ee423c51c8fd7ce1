.desk {
  display: grid;
  grid-template-columns: 24rem minmax(0, 1fr);
  align-items: start;
  gap: 2rem 2.5rem;
  max-width: 89rem;
  margin-inline: auto;
  padding: clamp(1.25rem, 3vw, 3rem) var(--gutter);
}

.welcome { display: grid; grid-template-columns: minmax(0, 1fr); gap: 1.25rem; max-width: 36rem }
.welcome > p { margin: 0; font-size: 1rem; line-height: 1.55 }

h1 { margin-top: 0.5rem; font-size: clamp(2.25rem, 9vw, 2.875rem); line-height: 1.05 }
h1 em { display: block; color: var(--ink); font-weight: 400 }

.welcome > .introduction {
  padding: 1rem;
  border-radius: 3px;
  background: var(--paper);
  box-shadow: var(--paper-shadow);
  font: 1.0625rem / 2.1 var(--font-heading);
}

.counts { display: flex; gap: 2rem; margin: 0; padding-top: 1.25rem; border-top: 1px solid var(--rule) }
.counts > div { display: flex; flex-direction: column-reverse }
dd { margin: 0; font: 600 1.625rem var(--font-heading) }
dt { color: var(--muted-foreground); font-size: 0.8125rem; font-weight: 400 }

.spread { display: grid; grid-template-columns: repeat(4, minmax(0, 1fr)); gap: 1.75rem 1.125rem }

@media (width <= 68rem) {
  .desk { grid-template-columns: minmax(0, 1fr) }
}

@media (width <= 40rem) {
  .spread { grid-template-columns: repeat(2, minmax(0, 1fr)) }
}
