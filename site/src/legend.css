.legend {
  display: flex;
  flex-wrap: wrap;
  align-items: center;
  align-content: center;
  justify-content: center;
  gap: 2px 18px;
  min-height: 56px;
  margin: 0;
  padding: 0 8px;
  border-top: 1px solid var(--line);
  list-style: none;
  font-size: 12px;
  white-space: nowrap;
}

li { display: flex; flex-wrap: wrap; align-items: center; justify-content: center; gap: 0 8px; margin: 0 }

.swatch { flex: none; width: var(--swatch, 14px); height: var(--swatch, 14px); border-radius: 3px }

.hatched {
  background-image: repeating-linear-gradient(135deg, #fff3 0 1px, transparent 1px 4px);
}

.scale { position: relative; display: flex; width: 180px; height: 10px; margin: 2px 12px 14px 0 }
.scale i { flex: 1 }
.scale small { position: absolute; top: 10px; translate: -50%; font-size: 10px; color: var(--muted-foreground) }

@media (max-width: 720px) {
  .legend { gap: 0 14px; padding: 4px 8px; font-size: 11px }
}
