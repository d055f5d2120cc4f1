/* It's lit like a building on emergency power, whatever the device's theme. */
.map {
  --night: #0d1f1a;
  --wall: #cfe6dc;
  --dim: #8fb0a3;
  --glow: #4ff0a4;
  --amber: #ffc24b;
  --fire: #ff7059;
  --tried: #c9adff;
  overflow: hidden;
  border-radius: var(--panel-radius);
  background: var(--night);
  color: #eef8f3;
  break-inside: avoid;
}

header, footer {
  display: flex;
  flex-wrap: wrap;
  align-items: center;
  justify-content: space-between;
  gap: 0.5rem 1.25rem;
  padding: 0.7rem 1.1rem;
}

h2 { flex: 1 1 12rem; min-width: 0; color: inherit; font-size: 1.05rem; overflow-wrap: anywhere; }
footer { border-top: 1px solid rgb(255 255 255 / 0.1); }
.map :global(.zoomable-frame) { border-radius: 0; background: none; }

.key { display: flex; gap: 0.9rem; color: var(--dim); font-size: 0.8rem; }
.key span::before { content: "● "; }
.key .crowd::before { color: var(--glow); }
.key .pinch::before { color: var(--amber); }

.blank { display: grid; place-content: center; justify-items: center; gap: 0.75rem; min-height: 22rem; padding: 1rem; color: var(--dim); }
.blank :global(svg) { width: 3rem; height: 3rem; }

.drill { display: flex; flex-wrap: wrap; align-items: center; gap: 0.35rem; }
.prompt { display: flex; align-items: center; gap: 0.3rem; margin-inline-end: 0.3rem; color: var(--fire); font-size: 0.9rem; font-weight: 650; }

.letter {
  display: grid;
  place-items: center;
  width: 2rem;
  height: 2rem;
  padding: 0;
  border: 1px solid rgb(255 255 255 / 0.3);
  border-radius: 50%;
  color: inherit;
  font-size: 0.85rem;
  font-weight: 700;
}

.letter:hover { border-color: var(--fire); }
.letter[aria-pressed="true"] { border-color: var(--fire); background: var(--fire); color: var(--night); }

.outcome { flex: 1 1 16rem; color: var(--glow); font-size: 0.9rem; line-height: 1.35; text-align: end; }
.outcome.is-short { color: var(--fire); }

@media (max-width: 900px) {
  .outcome { text-align: start; }
}

@media print {
  .map { print-color-adjust: exact; }
  .drill, .segmented, .map :global(button) { display: none; }
}
