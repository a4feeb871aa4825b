.pin-dialog { width: min(32rem, 94vw); border: 1px solid var(--line); background: var(--panel) }

header, footer { display: flex; justify-content: space-between; gap: 8px }
header input { flex: 1; min-width: 0; font: 500 1.25rem var(--font-heading) }
footer { margin-top: 16px }

.picture { --boldness: 1.8; margin: 12px 0; border-radius: 12px; background: var(--night) }
.picture > :global(svg) { max-height: 52vh }

p { margin: 0; text-align: center; color: var(--muted-foreground); font-variant-numeric: tabular-nums }
