.glass { fill: none; stroke-linecap: round; stroke-linejoin: round; }

/* The rear is thin and has a pale gap on each side, so that stretches 1 cm apart stay distinct. Its
   casing is wider than the front, so that a doubled-back stretch shows behind it. */
.casing { stroke: #8a8090; stroke-width: 1.45; }
.gap { stroke: var(--paper); stroke-width: 1.05; }
.rear { stroke: var(--blackout); stroke-width: 0.62; }
.dive { fill: var(--blackout); }
.rim { stroke: #fffaf0; stroke-width: 1.05; }
.front { stroke-width: 0.9; }
.shine { stroke: #fff3ee; stroke-width: 0.16; translate: -0.12px -0.12px; }
