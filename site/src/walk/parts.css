hgroup { display: grid; gap: 0.3rem; }
h2 { font-size: 1.35rem; line-height: 1.2; outline: none; overflow-wrap: anywhere; }

.place {
  display: flex;
  align-items: center;
  gap: 0.3rem;
  color: var(--here);
  font: var(--eyebrow);
  letter-spacing: 0.08em;
  text-transform: uppercase;
  overflow-wrap: anywhere;
}

.choice {
  display: flex;
  align-items: center;
  justify-content: start;
  gap: 0.75rem;
  width: 100%;
  min-height: 3rem;
  padding: 0.5rem 0.8rem;
  border: 1px solid var(--border);
  border-radius: 10px;
  text-align: start;
  white-space: normal;
  overflow-wrap: anywhere;
}

.choice:hover:enabled { border-color: var(--primary); background: var(--selected); }
.choice:disabled { opacity: 0.55; }
.choice :global(svg) { flex: none; width: 1.35rem; height: 1.35rem; color: var(--primary-text); }
.choice span { display: grid; line-height: 1.3; }
.choice strong { font-weight: 600; }
.choice small { color: var(--muted-foreground); }
.back { justify-self: start; }
