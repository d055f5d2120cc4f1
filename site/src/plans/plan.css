.plan { display: grid; align-content: start; gap: 0.3rem; min-width: 0; margin: 0; break-inside: avoid; }
figcaption { margin: 0; color: var(--muted-foreground); font-size: 0.9rem; text-align: start; overflow-wrap: anywhere; }
figcaption b, li b { color: var(--foreground); }
svg { display: block; justify-self: center; width: 100%; max-width: 22rem; }
rect { fill: var(--selected); stroke: var(--muted-foreground); stroke-width: 1.5; }
.leader { stroke: var(--muted-foreground); }

.mark { color: var(--primary-text); }
.chosen { color: var(--here); }
.tried { color: var(--tried); }
.mark line { stroke: currentColor; stroke-width: 6; }
.mark circle { fill: var(--card); stroke: currentColor; stroke-width: 1.5; }
.mark text { fill: currentColor; font-size: 14px; font-weight: 750; text-anchor: middle; }
.chosen circle { fill: currentColor; }
.chosen text { fill: var(--card); }
.tried circle { stroke-dasharray: 4 3; }

/* It differs in shape, so that it's plain in black and white. The gap keeps its letter readable. */
.unusable:not(.chosen) { color: var(--foreground); }
.unusable line { stroke-width: 2; }
circle + .cross line { stroke-dasharray: 8 15; }

ul { display: flex; flex-wrap: wrap; gap: 0 0.9rem; min-height: 1.5rem; margin: 0; padding: 0; list-style: none; }
li { margin: 0; color: var(--muted-foreground); font-size: 0.85rem; }

.plans {
  display: grid;
  grid-template-columns: repeat(auto-fill, minmax(min(18rem, 100%), 1fr));
  gap: 1.25rem 2rem;
  padding: 1rem 1.1rem;
  border: 1px solid var(--border);
  border-radius: var(--panel-radius);
  background: var(--card);
}

h2 { grid-column: 1 / -1; font-size: 1.15rem; break-after: avoid; }

/* A grid that's split across sheets doesn't grow when a row moves to the next one. */
@media print {
  .plans { display: block; }
  .plans .plan { display: inline-grid; width: 50%; padding: 0.75rem 1rem 0 0; vertical-align: top; }
}
