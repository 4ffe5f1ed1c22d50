.stage {
  position: relative;
  display: flex;
  flex-direction: column;
  flex: 1;
  min-height: 20rem;
  overflow: clip;
  border-radius: 14px;
}

.slider-frame { position: relative; flex: 1; border-radius: inherit; }

.slider-frame > :global(svg), .stage > :global(svg) {
  position: absolute;
  inset: 0;
  width: 100%;
  height: 100%;
  border-radius: inherit;
}

#exhibit { background: var(--lamplit-paper); }

.power { position: absolute; top: 0.6rem; right: 0.6rem; background: var(--panel); }

@media (max-width: 66rem) {
  .stage { flex: none; min-height: 16rem; height: min(104vw, 100svh - 7.5rem); }
}

input { align-self: center; width: 70%; }

@media (min-width: 36rem) {
  .slider-frame { max-width: 100%; }
  input { display: none; }
}
