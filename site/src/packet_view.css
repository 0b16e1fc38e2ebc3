.packet {
  position: relative;
  aspect-ratio: 900 / 1050;
  background: var(--paper);
  box-shadow: 0 2px 4px #0006, 0 14px 40px #0008;
}

#bed {
  position: absolute;
  cursor: crosshair;
  touch-action: none;
  -webkit-user-select: none;
  user-select: none;
}
