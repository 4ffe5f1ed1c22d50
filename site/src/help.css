section {
  display: grid;
  gap: 0.7rem;
  padding: 1rem;
  border-radius: 14px;
  background: var(--panel);
}

.rule { display: flex; align-items: center; gap: 0.7rem; font-size: 0.82rem; line-height: 1.3; }

.rule svg {
  flex: none;
  width: 3rem;
  border-radius: 6px;
  background: var(--paper);
  fill: none;
  stroke-width: 3;
  stroke-linecap: round;
  stroke-linejoin: round;
}

.lit { stroke: var(--neon-pink); }
.black { stroke: var(--blackout); }
.brass { fill: #e6c36a; stroke: var(--blackout); stroke-width: 1; }
.alarm { fill: #fff; stroke: var(--alarm); stroke-width: 1.6; }

.guide { display: grid; gap: 0.5rem; }
.guide h3 { margin-top: 0.4rem; color: var(--primary-text); }
.guide ul { margin: 0; padding-inline-start: 1.2rem; }
