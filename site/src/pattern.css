.fine-rule, .bold-rule { fill: none; stroke: #7d6a45; }
.fine-rule { stroke-width: 0.04; opacity: 0.25; }
.bold-rule { stroke-width: 0.08; opacity: 0.35; }

.wash { stroke-width: 1.3; opacity: 0.2; }
.unlit { stroke: var(--pencil); stroke-width: 0.18; stroke-dasharray: 0.6 0.4; }
.corner { fill: var(--paper); stroke: var(--pencil); stroke-width: 0.18; }

.electrode circle { fill: #e6c36a; stroke: var(--blackout); stroke-width: 0.3; }
.electrode text { fill: var(--blackout); font-size: 1.9px; font-weight: 800; text-anchor: middle; }
