@import "stet/look";

@palette { color: #0a7a47; gray: warm }

:root {
  --paper: #f4f2ec;
  --here: #1668a8;
  --tried: #6d3fc0;
  --exit-green: #0a7a47;
  --panel-radius: 14px;
  --eyebrow: 700 0.72rem/1.4 var(--font-sans);
}

@media screen and (prefers-color-scheme: dark) {
  :root { --paper: #121310; --here: #7cc7ff; --tried: #c9adff; }
}

html, body { background: var(--paper); }

:where(h1, h2, h3, p) { margin: 0; }

.page { max-width: 1640px; margin: 0 auto; padding: 0 1.25rem 2rem; }

.page > .alert { margin-bottom: 0.75rem; }

/* A question gives each of its points on a line of its own. */
dialog p { white-space: pre-line; }

.page > main {
  display: grid;
  grid-template-columns: 23rem minmax(0, 1fr);
  align-items: start;
  gap: 0.75rem;
}

.sidebar {
  display: grid;
  gap: 1rem;
  padding: 0.6rem 1.1rem 1.2rem;
  border: 1px solid var(--border);
  border-radius: var(--panel-radius);
  background: var(--card);
}

.results { display: grid; grid-template-columns: minmax(0, 1fr); gap: 0.75rem; }
.results[hidden] { display: none; }

/* Each of the three answers, the tried changes and each caution. */
.report-card {
  display: flex;
  flex-direction: column;
  gap: 0.3rem;
  min-width: 0;
  padding: 0.9rem 1.1rem;
  border: 1px solid var(--border);
  border-radius: var(--panel-radius);
  background: var(--card);
  overflow-wrap: anywhere;
}

.report-card h2 {
  display: flex;
  align-items: center;
  gap: 0.4rem;
  font: var(--eyebrow);
  letter-spacing: 0.08em;
  text-transform: uppercase;
}

.report-card ul { margin: 0; padding-inline-start: 1.2rem; font-size: 0.95rem; }
.report-card ul li { margin: 0; }

.page > footer { margin-top: 1.5rem; color: var(--muted-foreground); font-size: 0.85rem; text-align: center; }

.toolbar { display: flex; flex-wrap: wrap; align-items: center; gap: 0.5rem; padding: 0.75rem 0; }
.toolbar h1 { flex: 1 0 auto; display: flex; align-items: center; gap: 0.6rem; font-size: 1.3rem; font-weight: 800; letter-spacing: -0.02em; }
.toolbar .actions { display: flex; flex-wrap: wrap; align-items: center; gap: 0.25rem; }

.logo {
  display: grid;
  place-items: center;
  width: 2.1rem;
  height: 2.1rem;
  border-radius: 8px;
  background: var(--exit-green);
  color: white;
}

@media screen and (max-width: 900px) {
  .page { padding-inline: 0.75rem; }
  .page > main { grid-template-columns: minmax(0, 1fr); }
}

/* The question stays in view while the findings scroll. */
@media screen and (min-width: 901px) {
  .sidebar { position: sticky; top: 0.75rem; max-height: calc(100dvh - 1.5rem); overflow-y: auto; }
}

@media screen and (max-width: 640px) {
  .toolbar { justify-content: space-between; gap: 0.5rem 0; }
  .toolbar h1 { flex-basis: 100%; }
  .toolbar .actions { gap: 0; }
  .toolbar .icon { width: 1.9rem; min-width: 0; }
}

@media screen {
  .print-only { display: none; }
}

@media print {
  :root { --paper: white; color-scheme: light; }
  .page { padding: 0; }
  /* A grid that's split across sheets doesn't grow when a row moves to the next one. */
  .page > main, .results { display: block; }
  .results > * + * { margin-top: 0.75rem; }
  .results > h2 { overflow-wrap: anywhere; }
  tr, li, article, .page > footer { break-inside: avoid; }
  .sidebar, .toolbar .actions { display: none; }
  .logo { print-color-adjust: exact; }
  .page:has(.notices) > :not(main) { display: none; }
}
