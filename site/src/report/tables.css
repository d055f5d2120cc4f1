.schedule {
  --background: var(--card);
  display: grid;
  grid-template-columns: minmax(0, 1fr);
  gap: 0.3rem;
  padding: 1rem 1.1rem;
  border: 1px solid var(--border);
  border-radius: var(--panel-radius);
  background: var(--card);
}

h2 { font-size: 1.15rem; }
p { margin-bottom: 0.4rem; color: var(--muted-foreground); font-size: 0.9rem; }
small { display: block; color: var(--muted-foreground); font-weight: 400; }
.tried { color: var(--tried); font-weight: 600; }
.link { font-weight: 600; }

/* Paper can't be scrolled, so whatever is too wide for the sheet has to wrap. */
@media print {
  .schedule { display: block; }
  .schedule :global(:is(th, th button)) { white-space: normal; }
  .schedule :global(th svg) { display: none; }
  .schedule :global(td.wrap) { min-width: 7rem; overflow-wrap: anywhere; }
}
