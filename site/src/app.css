.workshop {
  display: grid;
  grid-template: "header header header" auto "shelf main bill" 1fr / 11.5rem minmax(0, 1fr) 17rem;
  gap: 0.5rem 1.25rem;
  max-width: 110rem;
  min-height: 100dvh;
  margin: auto;
  padding: 0.75rem 1.25rem 1rem;
}

header { grid-area: header; display: flex; align-items: center; gap: 0 1.25rem; }

h1 {
  font-size: 1.7rem;
  font-weight: 400;
  white-space: nowrap;
  color: #e6f7ff;
  text-shadow: 0 0 0.15em #2cb9ff, 0 0 0.7em #2cb9ff;
}

h1 em {
  color: #ffe3f0;
  text-shadow: 0 0 0.15em var(--neon-pink), 0 0 0.5em var(--neon-pink), 0 0 1em var(--neon-pink);
}

main { grid-area: main; display: flex; flex-direction: column; gap: 0.6rem; }

aside { grid-area: bill; display: grid; align-content: start; gap: 0.75rem; }

/* It has room for two lines, so that the board stays still under a drag when the words change. */
#advice {
  display: flex;
  align-items: center;
  min-height: 3rem;
  padding: 0 0.9rem;
  line-height: 1.3;
  border-radius: var(--radius);
  background: var(--panel);
}

#advice.refused { background: #5c1418; color: #ffe1de; }

@media (max-width: 66rem) {
  .workshop {
    grid-template: "header" auto "shelf" auto "main" auto / minmax(0, 1fr);
    align-content: start;
    gap: 0.6rem;
    padding: 0.6rem;
  }

  header p { display: none; }
  aside { grid-area: auto; grid-template-columns: repeat(auto-fit, minmax(15rem, 1fr)); }
}

@media (max-width: 30rem) {
  #advice { min-height: 3.6rem; font-size: 0.85rem; }
}
