#board {
  position: absolute;
  inset: 0;
  width: 100%;
  height: 100%;
  background: radial-gradient(circle at 50% 40%, var(--paper) 45%, #e2d3b3);
  cursor: crosshair;
  touch-action: none;
  user-select: none;
  outline-offset: -3px;
}
