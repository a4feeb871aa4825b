.markers { position: absolute; inset: 0; isolation: isolate; pointer-events: none; user-select: none; forced-color-adjust: none }

.ring {
  position: absolute;
  aspect-ratio: 1;
  translate: -50% -50%;
  border-radius: 50%;
  box-shadow: 0 0 0 1.5px white, 0 0 0 3px rgb(7 10 20 / 0.8);
}

.chosen { outline: 2px solid var(--pin); outline-offset: 4px }

/* The head's middle is 17px above the point, as markers.stet expects. */
.pin {
  position: absolute;
  z-index: 1;
  width: 20px;
  margin: -27px 0 0 -10px;
  font-size: 11px;
  font-weight: 700;
  line-height: 20px;
  text-align: center;
  color: var(--night);
  filter: drop-shadow(0 0 1px black) drop-shadow(0 1px 2px #0008);
}

.pin::before {
  content: "";
  position: absolute;
  z-index: -1;
  inset: 0 0 -7px;
  background: var(--pin);
  clip-path: path("M10 27 2 16A10 10 0 1 1 18 16Z");
}
