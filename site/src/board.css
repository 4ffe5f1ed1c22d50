#board {
  background: var(--lamplit-paper);
  cursor: crosshair;
  touch-action: none;
  user-select: none;
  outline: none;
}

#board:focus-visible {
  outline: 3px solid var(--neon-pink);
  outline-offset: -3px;
  border-radius: inherit;
}
