.map { position: relative; overflow: hidden; min-height: 0 }
canvas { position: absolute; inset: 0; width: 100%; height: 100% }

.progress {
  position: absolute;
  top: 8px;
  right: 12px;
  margin: 0;
  padding: 2px 10px;
  border-radius: 99px;
  background: rgb(7 10 20 / 0.75);
  font-size: 12px;
  font-variant-numeric: tabular-nums;
  pointer-events: none;
}
