form { display: grid; gap: 0.8rem; }
h2 { overflow-wrap: anywhere; }

/* A door's plans make its dialog taller than the window, so the buttons stay in view. */
footer {
  position: sticky;
  bottom: -1.5rem;
  display: flex;
  gap: 0.5rem;
  margin-bottom: -1.5rem;
  padding-block: 0.75rem 1.25rem;
  background: var(--card);
}

form :global(:is(input, select)) { scroll-margin-bottom: 8rem; }
.remove { margin-inline-end: auto; color: var(--destructive); }
