@import "stet/look";

@palette { color: #ff4f9e }

:root {
  --paper: #f3ead6;
  --lamplit-paper: radial-gradient(circle at 50% 40%, var(--paper) 45%, #e2d3b3);
  --pencil: #5d5347;
  --blackout: #221d28;
  --alarm: #d81e1e;
  --neon-pink: #ff4f9e;
  --panel: #1e1826;
  --radius: 10px;
}

body, .workshop { background: #110d16; }

h1, h2, h3, p { margin: 0; }
