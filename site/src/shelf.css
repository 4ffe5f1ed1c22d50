nav, .choices {
  display: grid;
  grid-template-columns: minmax(0, 1fr);
  align-content: start;
  gap: 0.6rem;
}

nav, section { outline: none; }

/* A long shelf scrolls by itself, so that it doesn't stretch the board. The padding is for a glow. */
@media not (max-width: 66rem) {
  nav {
    grid-area: shelf;
    contain: size;
    overflow-y: auto;
    scrollbar-width: thin;
    margin: -0.5rem -0.75rem;
    padding: 0.5rem 0.75rem;
  }
}

a {
  display: grid;
  grid-template-columns: auto 1fr;
  gap: 0 0.6rem;
  padding: 0.55rem;
  border: 1px solid transparent;
  border-radius: 14px;
  background: var(--panel);
  color: inherit;
  text-decoration: none;
}

a:hover { border-color: #5b4f69; }
a[aria-current] { border-color: var(--neon-pink); box-shadow: 0 0 0.9rem #ff4f9e44; }

svg { grid-row: span 2; width: 4.6rem; height: 4.6rem; stroke-width: 1.4; stroke-linecap: round; }

.name { align-self: end; font-weight: 600; }

.draw { display: flex; align-items: center; justify-content: center; font-weight: 600; }

h2 { margin-bottom: 0.4rem; font-size: 1rem; }
ul { display: grid; gap: 0.6rem; margin: 0; padding: 0; list-style: none; }
li { display: grid; grid-template-rows: 1fr auto; margin: 0; border-radius: 14px; background: var(--panel); }
li a { grid-template-rows: 1fr minmax(1.2em, auto); }
li svg { align-self: center; width: 3.4rem; height: 3.4rem; stroke-width: 1.5px; }
li :global(line) { vector-effect: non-scaling-stroke; }
li .name { overflow: hidden; overflow-wrap: anywhere; white-space: pre-wrap; line-height: 1.2; }
.actions { display: grid; grid-template-columns: 1fr 1fr; padding: 0.2rem; }

form {
  display: grid;
  gap: 0.5rem;
  padding: 0.75rem;
  border-radius: 14px;
  background: var(--panel);
}
form button { width: 100%; }
input { width: 100%; text-transform: uppercase; }

@media (max-width: 66rem) {
  /* My signs takes the page's first free row, which is under the board. */
  nav { display: contents; }
  .choices { grid-area: shelf; grid-template-columns: repeat(4, minmax(0, 1fr)); gap: 0.4rem; }
  a {
    grid-template-columns: 1fr;
    justify-items: center;
    padding: 0.3rem;
    font-size: 0.75rem;
    line-height: 1.2;
  }
  svg { grid-row: auto; width: 2.4rem; height: 2.4rem; stroke-width: 2.2; }

  ul { grid-auto-flow: column; grid-auto-columns: 9.5rem; gap: 0.4rem; overflow-x: auto; }
  li a { grid-template-columns: auto 1fr; justify-items: start; }
  li svg { grid-row: span 2; width: 2.4rem; height: 2.4rem; }

  .draw { grid-column: 1 / -1; padding: 0.5rem; font-size: inherit; }

  form {
    grid-column: 1 / -1;
    grid-template-columns: 1fr auto;
    padding: 0.4rem 0.4rem 0.4rem 0.75rem;
  }
  label { display: flex; align-items: center; gap: 0.6rem; white-space: nowrap; }
  small, .alert { grid-column: 1 / -1; }
}
