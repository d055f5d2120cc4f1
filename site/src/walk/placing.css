.placing { display: grid; grid-template-columns: minmax(0, 1fr); gap: 0.6rem; overflow-wrap: anywhere; }
p { color: var(--muted-foreground); font-size: 0.9rem; }
