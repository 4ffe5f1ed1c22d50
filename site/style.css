@import "stet/look";

@palette { color: #ff4f9e }

:root {
  --paper: #f3ead6;
  --pencil: #5d5347;
  --blackout: #221d28;
  --alarm: #d81e1e;
  --panel: #1e1826;
  --radius: 10px;
}

body { background: #120e17; }
