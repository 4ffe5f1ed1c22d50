.star { color: #463c52; }
.earned { color: #ffd98a; text-shadow: 0 0 0.4em #ffa92e; }
