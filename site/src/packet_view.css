.packet {
  position: relative;
  container-type: inline-size;
  aspect-ratio: 900 / 1050;
  background: var(--paper);
  box-shadow: 0 2px 4px #0006, 0 14px 40px #0008;
}

#bed {
  position: absolute;
  cursor: crosshair;
  touch-action: none;
  -webkit-user-select: none;
  user-select: none;
}

#keys {
  position: absolute;
  inset: auto 0 100%;
  margin: 0 0 0.3rem;
  padding: 0.15rem;
  background: var(--green);
  color: var(--paper);
  text-align: center;
  pointer-events: none;
}

#bed:not(:focus-visible) #keys { visibility: hidden }

.directions { text-align: center }
.directions ul { margin: 0; padding: 0; list-style: none }
.headline { margin: 0; color: var(--red); font-size: 1.15rem; font-style: italic; font-weight: bold }

@media (width > 40rem) {
  .directions { position: absolute; top: 0; width: 1px; height: 1px; overflow: hidden; clip-path: inset(50%) }
}
