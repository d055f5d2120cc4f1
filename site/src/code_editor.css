.code { display: grid; gap: 0.9rem; font-size: 0.92rem; }
fieldset { display: grid; gap: 0.3rem; margin: 0; padding: 0; border: none; }
legend { margin-bottom: 0.3rem; padding: 0; color: var(--primary-text); font: var(--eyebrow); letter-spacing: 0.08em; text-transform: uppercase; }
small { color: var(--muted-foreground); line-height: 1.35; }
.figure-row { display: flex; align-items: center; justify-content: space-between; gap: 0.5rem; font-weight: 400; }
.figure-row small { display: inline; }
.figure-row input { flex: none; width: 4.75rem; min-width: 0; text-align: end; }
