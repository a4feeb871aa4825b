@import "stet/look";

@palette { color: #ffbe46; gray: cool }

:root {
  --night: #070a14;
  --panel: #0d1220;
  --line: #232b40;
  --gold: #ffbe46;
  --pin: #ff7aa8;
  --stage-height: clamp(15rem, 38vh, 28rem);
  --font-size: 14px;
  --font-heading: "Iowan Old Style", "Palatino Linotype", Palatino, Georgia, serif;
}

html, body { background: var(--night) }
.explorer :is(.input, input:not(.input *, [role="switch"])) { border-color: #56628a; background: var(--night) }

.explorer {
  display: grid;
  grid-template:
    "chart header" auto
    "chart panel" minmax(0, 1fr)
    / minmax(0, 1fr) clamp(22rem, 31.25vw, 30rem);
  height: 100dvh;
  background: var(--night);
}

.explorer > header, .panel { border-left: 1px solid var(--line); background: var(--panel) }

.explorer > header {
  grid-area: header;
  display: grid;
  grid-template-columns: 1fr auto;
  align-items: center;
  padding: 10px 12px 10px 20px;
}

.explorer h1 { margin: 0; font-size: 1.5rem; font-weight: 500 }
.explorer > header > p { grid-column: 1 / -1; margin: 0; font-size: 13px; color: var(--muted-foreground) }

.chart { grid-area: chart; container-type: inline-size; display: grid; grid-template: minmax(0, 1fr) auto / minmax(0, 1fr) }

.panel {
  grid-area: panel;
  display: flex;
  flex-direction: column;
  gap: 12px;
  padding: 0 20px 20px;
  overflow-y: auto;
}

/* Notices go over the map, where they don't cover any buttons. */
.toasts { --toasts-inset: auto auto 88px 32px }

/* A link or a name may be wider than the window. */
.toast { overflow-wrap: anywhere }
.toast button { flex: none }

/* On a phone, the map and the pendulums share the first screen, and the rest is scrolled to. Any window
   that's too small for the panel beside a map scrolls too. The map never fills it, since it takes the wheel. */
@media (max-width: 720px) and (orientation: portrait), (width < 35.5rem), (height < 15rem) {
  .explorer {
    grid-template: "header" auto "chart" calc(max(11.5rem, min(100vw + 3rem, 54svh)) + var(--switch-line, 0px)) "panel" auto / minmax(0, 1fr);
    height: auto;
  }

  .explorer > header, .panel { border-left: 0 }
  .explorer > header { padding: 4px 4px 8px 14px }
  .explorer h1 { font-size: 1.25rem }
  .explorer > header > p { padding-right: 10px; font-size: 12px; line-height: 1.3 }
  .panel { padding: 10px 14px 24px; overflow: visible }
  .toasts { --toasts-inset: auto 12px 12px 12px }
}

/* The switch's line isn't taken from the map. */
@media (width < 380px) {
  .explorer { --switch-line: 24px }
}

/* This leaves the first screen to the map. The guide says it all too. */
@media (height < 15rem) {
  .explorer > header > p { display: none }
}
