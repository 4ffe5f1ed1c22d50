section {
  display: grid;
  gap: 0.7rem;
  padding: 1rem;
  border-radius: 14px;
  background: var(--panel);
}
h2 { font-size: 1.1rem; }
progress { width: 100%; }

dl { display: grid; grid-template-columns: 1fr auto; gap: 0.45rem 0; margin: 0; }
dt { color: inherit; }
dt small { display: block; color: var(--muted-foreground); }
dd { margin: 0; text-align: end; font-variant-numeric: tabular-nums; }

.total {
  padding-top: 0.5rem;
  border-top: 1px dashed #5b4f69;
  font-size: 1.35rem;
  font-weight: 600;
}
