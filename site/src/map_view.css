.map { --ruler: 18px; --veil: rgb(7 10 20 / 0.8); position: relative; overflow: hidden; min-height: 0; container-type: size }

canvas {
  position: absolute;
  inset: 0;
  width: 100%;
  height: 100%;
  cursor: crosshair;
  touch-action: none;
  outline-offset: -2px;
}

canvas.dragging { cursor: grabbing }

.gauges, .ruler {
  position: absolute;
  font-size: 11px;
  line-height: var(--ruler);
  font-variant-numeric: tabular-nums;
  white-space: nowrap;
  color: #c3cbe0;
  pointer-events: none;
  user-select: none;
}

.gauges { top: 8px; right: 10px; display: flex; gap: 6px }
.gauges p, .ruler b { margin: 0; padding: 1px 9px; border-radius: 99px; background: var(--veil) }

.ruler { background: var(--veil) }
.ruler > * { position: absolute }
.ruler b { font-weight: 500 }

/* Each label has its tick on the side that faces the map. */
.ruler span { background: linear-gradient(#c3cbe0 0 0) no-repeat }

@media (forced-colors: active) {
  .ruler span { forced-color-adjust: none; color: CanvasText; background-image: linear-gradient(CanvasText 0 0) }
}

.across { inset: auto 0 0; height: var(--ruler) }
.across span { translate: -50%; background-position: top; background-size: 1px 3px }
.across b { right: 10px; bottom: calc(100% + 2px) }

.upward { inset: 0 auto var(--ruler) 0; width: var(--ruler); clip-path: inset(0 -100px 0 0) }
.upward span { writing-mode: vertical-rl; translate: 0 -50%; rotate: 180deg; background-position: left; background-size: 3px 1px }
.upward b { top: 8px; left: calc(100% + 4px) }

.zoom { position: absolute; right: 2px; bottom: 38px }

@media (max-width: 720px) {
  @container (min-height: 13rem) {
    .zoom > :global(*) { flex-direction: column }
  }
}
