form { display: grid; gap: 0.7rem; padding: 1rem; border-radius: 14px; background: var(--panel); }
h2 { font-size: 1.1rem; }
input, button { width: 100%; }
p { overflow-wrap: anywhere; }
