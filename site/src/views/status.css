.document-status {
  display: inline-flex;
  align-items: center;
  gap: 0.3rem;
  color: var(--muted-foreground);
  font: 0.8125rem / 1.4 var(--font-sans);
  white-space: nowrap;
}

.document-status :global(svg) { width: 0.875rem; height: 0.875rem }

.is-ready { color: var(--ink); font-weight: 600 }
.is-signed { color: var(--signed); font-weight: 600 }
.is-withdrawn { color: var(--withdrawn); font-weight: 600 }
