#neon {
  background: radial-gradient(circle, #1e1520 30%, #0b080e);
  fill: none;
  stroke-linecap: round;
  stroke-linejoin: round;
}

.mortar { stroke: #07050a; stroke-width: 0.45; opacity: 0.5; }
.cable { stroke: #060408; stroke-width: 0.35; }
.cap { fill: #09070c; stroke: #4a4152; stroke-width: 0.15; }
.blacked-out { stroke: #0a070d; stroke-width: 0.85; }
.cold { stroke: #4b4353; stroke-width: 0.85; }

.spill { stroke-width: 4; opacity: 0.8; }
.halo { stroke-width: 1.7; }
.gas { stroke-width: 0.95; }
.core { stroke: #fff4f6; stroke-width: 0.36; }

/* It stutters just twice, which keeps under three flashes a second. */
@media (prefers-reduced-motion: no-preference) {
  .light { animation: flicker-on 2s step-end; }
}

@keyframes flicker-on {
  0%, 26% { opacity: 0; }
  22% { opacity: 0.6; }
  48% { opacity: 0.8; }
  55% { opacity: 0.1; }
  76% { opacity: 0.65; }
}
