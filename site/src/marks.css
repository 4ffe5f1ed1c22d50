.offer { fill: #fff; fill-opacity: 0.5; stroke: #e8690b; stroke-width: 0.25; }
.tip { fill: #fff3b0; stroke: #e8690b; stroke-width: 0.35; }
.heat {
  fill: #ff8a1e;
  opacity: 0.35;
  transform-box: fill-box;
  transform-origin: center;
}

@media (prefers-reduced-motion: no-preference) {
  .heat { animation: breathe 1s ease-in-out infinite alternate; }
}

@keyframes breathe { to { scale: 1.3; opacity: 0.15; } }

.preview { fill: none; stroke-linecap: round; }
.to-front { stroke: #e8690b; }
.to-rear { stroke: var(--blackout); }
.to-nowhere { stroke: var(--alarm); }
.ghost-stretch { stroke-width: 0.9; opacity: 0.35; }
.to-nowhere .ghost-stretch { stroke-width: 0.4; stroke-dasharray: 0.1 0.9; opacity: 0.8; }
.target { stroke-width: 0.25; }

.fault { stroke: var(--alarm); stroke-linecap: round; }
.attempt { stroke-width: 0.3; stroke-dasharray: 0.6 0.7; }
.obstacle { stroke-width: 0.7; }
.halo { stroke-width: 3.5; opacity: 0.25; }
.room { fill: var(--alarm); fill-opacity: 0.13; stroke-width: 0.15; }
.crowded { fill: #fff; stroke-width: 0.4; }
