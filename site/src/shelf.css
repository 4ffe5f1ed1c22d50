nav { grid-area: shelf; display: grid; align-content: start; gap: 0.6rem; }

a {
  display: grid;
  grid-template-columns: auto 1fr;
  gap: 0 0.6rem;
  padding: 0.55rem;
  border: 1px solid transparent;
  border-radius: 14px;
  background: var(--panel);
  color: inherit;
  text-decoration: none;
}

a:hover { border-color: #5b4f69; }
a[aria-current] { border-color: #ff4f9e; box-shadow: 0 0 0.9rem #ff4f9e44; }

svg { grid-row: span 2; width: 4.6rem; height: 4.6rem; stroke-width: 1.4; stroke-linecap: round; }

.name { align-self: end; font-weight: 600; }

form { display: grid; gap: 0.5rem; padding: 0.75rem; border-radius: 14px; background: var(--panel); }
form button { width: 100%; }
input { width: 100%; text-transform: uppercase; }
