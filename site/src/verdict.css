#verdict {
  padding: 0.6rem 1rem 1rem;
  text-align: center;
  border: 1px solid var(--neon-pink);
  border-radius: 14px;
  background: var(--panel);
  box-shadow: 0 0 1.2rem #ff4f9e44;
}

.award { font-size: 2.2rem; letter-spacing: 0.1em; }
