section { outline: none }
section :global([role="tabpanel"]) { margin: 0; padding: 10px 0 0 }
.hint { margin: 0; font-size: 13px; color: var(--muted-foreground) }

ul {
  display: grid;
  grid-template-columns: repeat(auto-fill, minmax(6rem, 1fr));
  gap: 8px;
  margin: 0;
  padding: 0;
  list-style: none;
}

.tile { position: relative; container-type: inline-size; margin: 0; border: 1px solid var(--line); border-radius: 10px; background: var(--night) }
.tile:hover { border-color: #56628a }
.tile.playing { border-color: var(--gold) }

.replay { display: block; width: 100%; padding: 6px; border-radius: 10px; text-align: center }
.replay b, .replay small { display: block }
.replay b { overflow: hidden; text-overflow: ellipsis; white-space: nowrap; font-size: 12px; font-weight: 600; line-height: 16px; height: 16px }
.replay small { margin: 0 -5px; font-size: 11px; white-space: normal; text-wrap: balance; color: var(--muted-foreground) }

/* A brief loop's words are the longest, and a second line would make a narrow card too tall for a low window. */
.replay .brief { font-size: min(11px, 10.2cqi) }

.number { position: absolute; top: 5px; left: 8px; font-size: 11px; font-weight: 700; color: var(--pin); pointer-events: none }
.more { position: absolute; top: 0; right: 0; color: var(--muted-foreground) }

/* These take the theme's ink, which may not show on the night behind a figure. */
@media (forced-colors: active) {
  .number, .more { background: Canvas }
  .number { left: 4px; padding: 0 4px }
}
