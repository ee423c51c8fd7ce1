.paper {
  container-type: inline-size;
  position: relative;
  padding: clamp(1.25rem, 3.6vw, 3rem);
  border-radius: 3px;
  background: var(--paper);
  box-shadow: var(--paper-shadow);
  overflow-wrap: anywhere;
}

.letterhead, .clause > strong {
  font: 600 0.6875rem / 1.4 var(--font-sans);
  letter-spacing: 0.1em;
  text-transform: uppercase;
}

.letterhead { display: flex; align-items: center; gap: 0.5rem; margin: 0; color: var(--ink) }
.letterhead :global(svg) { width: 1.125rem; height: 1.125rem }

.paper > :global(:is(h1, h2)) {
  margin: 0.75rem 0 1.25rem;
  padding-bottom: 1rem;
  border-bottom: 3px double var(--rule);
  font-size: clamp(1.625rem, 5.5cqi, 2.25rem);
  line-height: 1.15;
}

.clause { display: grid; gap: 0.125rem 1rem; align-items: baseline; margin-top: 0.875rem }
.clause > strong { color: var(--muted-foreground) }
.clause > p { min-width: 0; margin: 0; font: 1.125rem / 1.8 var(--font-heading) }

@container (width > 32rem) {
  .clause { grid-template-columns: 6.75rem 1fr }
}

.signature { position: relative; display: grid; gap: 0.25rem; width: min(100%, 23rem) }
.signature .handwriting { padding-right: 6.5rem; border-bottom: 1px solid var(--foreground) }
.signature small { color: var(--muted-foreground) }

.stamp {
  position: absolute;
  right: 0;
  bottom: 2rem;
  padding: 0.15rem 0.5rem;
  border: 3px double;
  border-radius: 4px;
  color: var(--signed);
  font: 700 0.6875rem var(--font-sans);
  letter-spacing: 0.1em;
  text-transform: uppercase;
  rotate: -7deg;
}

/* A packet's sheets first appear as they're printed, which would catch the stamp in midair. */
@media screen and (prefers-reduced-motion: no-preference) {
  .stamp { animation: stamp 0.3s ease-in }
}

@keyframes stamp {
  from { opacity: 0; scale: 1.6 }
}
