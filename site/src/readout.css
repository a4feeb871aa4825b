.readout { display: grid; gap: 12px }

.angles { display: grid; grid-template-columns: 1fr 1fr; gap: 10px }
label { min-width: 0; gap: 3px; font-size: 12px; font-weight: 400; color: var(--muted-foreground) }
input { min-width: 0; font-variant-numeric: tabular-nums; color: var(--foreground) }

.fate { display: grid; grid-template-columns: auto 1fr; align-items: center; gap: 0 8px }
h2 { margin: 0; font: 600 1rem/1.4 var(--font-sans); font-variant-numeric: tabular-nums }
p { grid-column: 2; margin: 0; font-size: 13px; color: var(--muted-foreground) }

.actions { display: flex; gap: 8px }
.actions button:not(.icon) { flex: 1; padding-inline: 8px }
