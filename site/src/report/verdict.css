.verdict {
  display: grid;
  grid-template-columns: 13rem 1fr 1.1fr;
  gap: 0.75rem;
  min-height: 10.25rem;
}

article, .trial, .cautions {
  display: flex;
  flex-direction: column;
  gap: 0.3rem;
  min-width: 0;
  padding: 0.9rem 1.1rem;
  border: 1px solid var(--border);
  border-radius: var(--panel-radius);
  background: var(--card);
  overflow-wrap: anywhere;
}

h2 {
  display: flex;
  align-items: center;
  gap: 0.4rem;
  font: var(--eyebrow);
  letter-spacing: 0.08em;
  text-transform: uppercase;
}

h3 { font-size: 1.15rem; line-height: 1.25; }
p { font-size: 0.9rem; line-height: 1.4; }
.cost { margin-top: auto; color: var(--muted-foreground); }

/* It looks like the placard that would go up by the door. */
.limit {
  align-items: center;
  justify-content: center;
  border: none;
  outline: 2px solid rgb(255 255 255 / 0.85);
  outline-offset: -8px;
  background: var(--exit-green);
  color: white;
  text-align: center;
  print-color-adjust: exact;
}

/* A limit that the building doesn't have mustn't look like that placard. */
.limit.is-tried { border: 2px dashed var(--tried); outline: none; background: var(--card); color: var(--tried); }

.limit h2 { color: inherit; }
.figure { font-size: 3.6rem; font-weight: 800; line-height: 1.05; letter-spacing: -0.03em; white-space: nowrap; }
.basis { font-size: 0.85rem; }
.own-code { font-size: 0.85rem; font-weight: 700; }

.bottleneck h2, .cautions h2 { color: var(--warning); }
.bottleneck.is-clear h2, .changes h2 { color: var(--primary-text); }

ol { display: grid; margin: 0; padding: 0; list-style: none; outline: none; }

.changes li {
  display: grid;
  grid-template-columns: 1fr auto auto;
  align-items: center;
  gap: 0.6rem;
  margin: 0;
  padding: 0.3rem 0;
  font-size: 0.9rem;
  line-height: 1.25;
}

.changes li + li { border-top: 1px solid var(--border); }
.changes li:first-child { font-size: 1.02rem; font-weight: 650; }
.gain { color: var(--success); font-weight: 650; font-variant-numeric: tabular-nums; }

.trial { border: 2px dashed var(--tried); }
.trial h2 { color: var(--tried); }
.trial footer { display: flex; flex-wrap: wrap; align-items: center; gap: 0.5rem; }
.trial p { flex: 1 1 18rem; font-size: 1.02rem; font-weight: 650; }
.cautions { border-color: var(--warning); }
ul { margin: 0; padding-inline-start: 1.2rem; font-size: 0.95rem; }
ul li { margin: 0; }

@media (max-width: 1180px) {
  .verdict { grid-template-columns: 11rem 1fr; }
  .changes { grid-column: 1 / -1; }
}

@media (max-width: 480px) {
  .verdict { grid-template-columns: 1fr; }
}

@media print {
  button { display: none; }
}
