section {
  display: flex;
  flex-wrap: wrap;
  align-items: center;
  justify-content: space-between;
  gap: 0.5rem;
  padding: 0.75rem 1rem;
  border-radius: 14px;
  background: var(--panel);
  outline: none;
}

h2 { font-size: 1.1rem; overflow: hidden; overflow-wrap: anywhere; white-space: pre-wrap; }
