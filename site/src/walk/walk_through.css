.question { display: grid; gap: 1rem; animation: arrive 0.2s ease-out; }
.question :global(.choices) { display: grid; gap: 0.4rem; }
.question :global(form) { display: grid; gap: 0.8rem; }
.question :global(form footer) { display: flex; justify-content: space-between; margin: 0; }
.question :global(.muted) { font-size: 0.9rem; }
.question :global(.known-doors) { display: grid; gap: 0.35rem; margin: 0; padding: 0; list-style: none; font-size: 0.92rem; }
.question :global(.known-doors li) { margin: 0; }

.how { display: grid; gap: 0.8rem; margin: 0; padding: 0; list-style: none; counter-reset: step; }
.how li { position: relative; margin: 0; padding-inline-start: 2.3rem; line-height: 1.4; counter-increment: step; }

.how li::before {
  content: counter(step);
  position: absolute;
  inset-inline-start: 0;
  display: grid;
  place-items: center;
  width: 1.6rem;
  height: 1.6rem;
  border-radius: 50%;
  background: var(--selected);
  color: var(--primary-text);
  font-weight: 700;
}

.start { min-height: 3rem; font-size: 1.05rem; }

@keyframes arrive { from { opacity: 0; translate: 0.5rem 0; } }

@media (prefers-reduced-motion: reduce) {
  .question { animation: none; }
}
