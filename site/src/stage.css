.stage {
  position: relative;
  flex: none;
  height: var(--stage-height);
  max-height: 90svh;
  border: 1px solid var(--line);
  border-radius: 12px;
  background: var(--night);
  font-size: 12px;
  font-variant-numeric: tabular-nums;
}

canvas { display: block; width: 100%; height: calc(100% - 36px) }
p { margin: 0 }

.harmony, .clock, .controls, .tally { position: absolute }
.harmony { top: 8px; left: 12px; font-weight: 600 }
.clock { top: 8px; right: 12px; color: var(--muted-foreground) }
.controls { bottom: 4px; left: 4px; display: flex }
.controls [aria-pressed="true"] { color: var(--gold) }

.tally { right: 12px; bottom: 8px; text-align: right; color: var(--muted-foreground) }
.dots { display: flex; gap: 2px; margin-top: 2px }

.dots span {
  --swatch: 100%;
  display: flex;
  width: 10px;
  height: 10px;
  overflow: hidden;
  border: 1px solid #56628a;
  border-radius: 50%;
}

/* Where there's room, the pendulums stay in sight while the figures scroll under them. */
@media (min-width: 721px) and (min-height: 700px) {
  .stage { position: sticky; z-index: 1; top: 0; box-shadow: 0 -8px 0 8px var(--panel), 0 0 0 8px var(--panel) }

  /* Otherwise the browser takes a control that's behind them to be in sight, and leaves it there. */
  .stage ~ :global(* *) { scroll-margin-top: calc(var(--stage-height) + 12px) }
}

/* The pendulums are painted for the night, whatever the theme puts round them. */
@media (forced-colors: active) {
  canvas { forced-color-adjust: none; border-radius: 11px 11px 0 0; background: var(--night) }
  .harmony, .clock { padding: 0 4px; border-radius: 4px; background: Canvas }
}

@media (max-width: 720px) {
  .stage { height: 16rem }
}
