svg { display: block; width: 100%; height: auto; color: var(--gold) }
.flips { color: #4fc3d4 }
.low { color: #c3cbe0 }

path {
  fill: none;
  stroke: currentColor;
  stroke-width: calc(1.4px * var(--boldness, 1));
  stroke-linecap: round;
  stroke-linejoin: round;
  vector-effect: non-scaling-stroke;
}

.dense { stroke-width: calc(0.7px * var(--boldness, 1)) }

/* These colors are too pale for a light theme's background. */
@media (forced-colors: active) {
  svg { forced-color-adjust: none; border-radius: 6px; background: var(--night) }
}
