.verdict {
  display: grid;
  grid-template-columns: 13rem 1fr 1.1fr;
  gap: 0.75rem;
  min-height: 10.25rem;
}

h3 { font-size: 1.15rem; line-height: 1.25; }
p { font-size: 0.9rem; line-height: 1.4; }
.cost { margin-top: auto; color: var(--muted-foreground); }

/* It looks like the placard that would go up by the door. */
.limit {
  align-items: center;
  justify-content: center;
  border: none;
  outline: 2px solid rgb(255 255 255 / 0.85);
  outline-offset: -8px;
  background: var(--exit-green);
  color: white;
  text-align: center;
  print-color-adjust: exact;
}

/* A limit that the building doesn't have mustn't look like that placard. */
.limit.is-tried { border: 2px dashed var(--tried); outline: none; background: var(--card); color: var(--tried); }

.limit h2 { color: inherit; }
.figure { font-size: 3.6rem; font-weight: 800; line-height: 1.05; letter-spacing: -0.03em; white-space: nowrap; }
.basis { font-size: 0.85rem; }
.own-code { font-size: 0.85rem; font-weight: 700; }

.bottleneck h2 { color: var(--warning); }
.bottleneck.is-clear h2, .changes h2 { color: var(--primary-text); }

ol { display: grid; margin: 0; padding: 0; list-style: none; outline: none; }

.changes li {
  display: grid;
  grid-template-columns: 1fr auto auto;
  align-items: center;
  gap: 0.6rem;
  margin: 0;
  padding: 0.3rem 0;
  font-size: 0.9rem;
  line-height: 1.25;
}

.changes li + li { border-top: 1px solid var(--border); }
.changes li:first-child { font-size: 1.02rem; font-weight: 650; }
.gain { color: var(--success); font-weight: 650; font-variant-numeric: tabular-nums; }

@media (max-width: 1180px) {
  .verdict { grid-template-columns: 11rem 1fr; }
  .changes { grid-column: 1 / -1; }
}

@media (max-width: 480px) {
  .verdict { grid-template-columns: 1fr; }
}

@media print {
  button { display: none; }
}
