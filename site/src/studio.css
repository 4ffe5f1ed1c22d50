.frame { position: relative; flex: 1; min-height: 20rem; }

/* Most tools only need a tap, so a finger is left free to scroll and zoom the page. */
#sheet {
  position: absolute;
  inset: 0;
  width: 100%;
  height: 100%;
  border-radius: 14px;
  background: var(--lamplit-paper);
  stroke-linecap: round;
  scroll-margin: 0.6rem;
  cursor: crosshair;
  touch-action: manipulation;
  user-select: none;
  outline: none;
  -webkit-tap-highlight-color: transparent;
}

#sheet.moving { touch-action: pinch-zoom; }
#sheet:focus-visible { outline: 3px solid var(--neon-pink); outline-offset: -3px; }

.beyond { fill: var(--panel); fill-rule: evenodd; }
.stroke { stroke-width: 0.9; }
.corner { fill: var(--paper); stroke: var(--pencil); stroke-width: 0.18; }
.pen { fill-opacity: 0.45; stroke: var(--pencil); stroke-width: 0.15; }
.next-stroke { stroke-width: 0.9; opacity: 0.35; }
.held { fill: #fff; fill-opacity: 0.5; stroke: #e8690b; stroke-width: 0.35; }
.lifted { opacity: 0.25; }
.carried { stroke-width: 0.9; opacity: 0.6; }
.target { fill: none; stroke: var(--pencil); stroke-width: 0.25; }
.doomed { stroke: var(--blackout); stroke-width: 1.6; opacity: 0.45; }

.swatches { display: flex; gap: 0.5rem; padding: 0.25rem; }
.swatches button { width: 1.9rem; height: 1.9rem; min-height: 0; border-radius: 50%; }
.swatches [aria-pressed="true"] { box-shadow: 0 0 0 2px #110d16, 0 0 0 4px #fff; }

@media (max-width: 66rem) {
  .frame { flex: none; min-height: 16rem; height: min(100vw - 1.2rem, 100svh - 7.5rem); }
}

@media (max-width: 22rem) {
  .segmented button { padding-inline: 0.45rem; }
}
