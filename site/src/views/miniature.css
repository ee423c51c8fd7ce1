.miniature { display: grid; gap: 0.5rem; min-width: 0; color: inherit; text-decoration: none }

.leaf {
  container-type: size;
  display: flex;
  flex-direction: column;
  aspect-ratio: 8.5 / 12.5;
  padding: 0.875rem 0.875rem 0.625rem;
  border-radius: 2px;
  background: var(--paper);
  box-shadow: var(--paper-shadow);
}

.miniature:nth-child(3n + 1) .leaf { rotate: -0.7deg }
.miniature:nth-child(3n) .leaf { rotate: 0.8deg }
.miniature:is(:hover, :focus-visible) .leaf { translate: 0 -4px; rotate: 0deg }

.is-not_needed .leaf { opacity: 0.4; scale: 0.88; filter: grayscale(1) }
.is-signed .leaf { box-shadow: inset 0 3px var(--signed), var(--paper-shadow) }
.is-withdrawn .leaf { box-shadow: inset 0 3px var(--withdrawn), var(--paper-shadow) }

h2 {
  display: flex;
  flex: none;
  align-items: end;
  min-height: 2.7em;
  margin: 0;
  padding-bottom: 0.35rem;
  border-bottom: 1px solid var(--rule);
  font-size: 0.9375rem;
  line-height: 1.15;
}

.small-print { flex: 1; min-height: 0; overflow: hidden; mask: linear-gradient(black 90%, transparent) }

p { margin: 0.7em 0 0; color: var(--muted-foreground); font: 4.9cqi / 1.5 var(--font-heading); overflow-wrap: anywhere }

mark { padding: 0; border-radius: 1px; background: var(--highlighter); color: #a8871a; transition: background 0.5s }
mark.answered { background: var(--ink-wash); color: var(--ink); font-weight: 600 }

.line, .signer { flex: none; overflow: hidden; text-overflow: ellipsis; white-space: nowrap }
.line { height: 1.5rem; border-bottom: 1px solid var(--muted-foreground) }
.signer { color: var(--muted-foreground); font-size: 0.6875rem }

.line .handwriting { font-size: 1.125rem }
.is-withdrawn .handwriting { color: var(--withdrawn); text-decoration: line-through }

@media (prefers-reduced-motion: no-preference) {
  .leaf { transition: 0.3s; transition-property: translate, rotate, scale, opacity }
}
