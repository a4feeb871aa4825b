.markers { position: absolute; inset: 0; pointer-events: none; user-select: none }

.ring {
  position: absolute;
  aspect-ratio: 1;
  translate: -50% -50%;
  border-radius: 50%;
  box-shadow: 0 0 0 1.5px white, 0 0 0 3px rgb(7 10 20 / 0.8);
}

.chosen { outline: 2px solid #ff4f8b; outline-offset: 4px }
