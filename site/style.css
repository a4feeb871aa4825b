@import "stet/look";

@palette { color: #ffbe46; gray: cool }

:root {
  --night: #070a14;
  --panel: #0d1220;
  --line: #232b40;
  --gold: #ffbe46;
  --pin: #ff7aa8;
  --font-size: 14px;
  --font-heading: "Iowan Old Style", "Palatino Linotype", Palatino, Georgia, serif;
}

body { background: var(--night) }

.explorer {
  display: grid;
  grid-template-columns: minmax(0, 1fr) clamp(22rem, 31.25vw, 30rem);
  height: 100dvh;
  background: var(--night);
}

.chart { display: grid; grid-template: minmax(0, 1fr) auto / minmax(0, 1fr); min-height: 0 }

.panel {
  display: flex;
  flex-direction: column;
  gap: 14px;
  padding: 16px 20px 24px;
  overflow-y: auto;
  border-left: 1px solid var(--line);
  background: var(--panel);
}

.panel h1 { font-size: 1.5rem; font-weight: 500 }
.panel header p { margin: 2px 0 0; color: var(--muted-foreground) }

/* Notices go over the map, where they don't cover any buttons. */
.toasts { --toasts-inset: auto auto 88px 32px }
