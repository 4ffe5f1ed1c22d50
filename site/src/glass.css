.glass { fill: none; stroke-linecap: round; stroke-linejoin: round; }

/* The rear is a little wider than the front, so that a doubled-back stretch shows behind it. */
.rear { stroke: var(--blackout); stroke-width: 1.45; }
.dive { fill: var(--blackout); }
.rim { stroke: #fffaf0; stroke-width: 1.05; }
.front { stroke-width: 0.9; }
.shine { stroke: #fff3ee; stroke-width: 0.16; translate: -0.12px -0.12px; }
