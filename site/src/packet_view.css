.packet {
  position: relative;
  aspect-ratio: 900 / 1050;
  background: var(--paper);
  box-shadow: 0 2px 4px #0006, 0 14px 40px #0008;
}

canvas {
  position: absolute;
  inset: 0;
  width: 100%;
  height: 100%;
  pointer-events: none;
}
