.legend, ul { display: flex; flex-wrap: wrap; align-items: center; align-content: center; justify-content: center }

.legend {
  min-height: 56px;
  gap: 0 18px;
  padding: 0 8px;
  border-top: 1px solid var(--line);
  font-size: 12px;
  white-space: nowrap;
}

ul { flex: 1 1 0; gap: 2px 18px; min-width: 0; max-width: max-content; margin: 0; padding: 0; list-style: none }

li { display: flex; flex-wrap: wrap; align-items: center; justify-content: center; gap: 0 8px; margin: 0 }

/* The map keeps its colors in a high-contrast theme, so whatever stands for them has to. */
i { forced-color-adjust: none }

.swatch { flex: none; width: var(--swatch, 14px); height: var(--swatch, 14px); border-radius: 3px }

.hatched {
  background-image: repeating-linear-gradient(135deg, #fff3 0 1px, transparent 1px 4px);
}

.scale { position: relative; display: flex; width: 180px; height: 10px; margin: 2px 12px 14px 0 }
.scale i { flex: 1 }
.scale small { position: absolute; top: 10px; translate: -50%; font-size: 10px; color: var(--muted-foreground) }

/* This is room for the long test's extra digit. If switching wrapped a line, the map would change size
   under the cursor, and its fifteen would start again. */
.shorter { padding-right: 1ch }

label { display: flex; flex-direction: column; align-items: center; gap: 2px; font: inherit; cursor: pointer }
input { margin: 0 }

@media (max-width: 720px) {
  .legend { gap: 0 8px; padding: 4px 8px; font-size: 11px }
  ul { gap: 0 14px }
}

/* Where there's no room beside the colors, the switch has a line of its own. */
@container (width < 380px) {
  .legend { min-height: 80px }
  ul { flex-basis: 100%; max-width: none }
  label { flex-direction: row; gap: 8px; height: 24px }
}
