.sides { display: grid; grid-template-columns: 1fr 1fr; gap: 0.75rem; }
.preview { color: var(--muted-foreground); font-size: 0.9rem; }
.usual-widths { display: grid; grid-template-columns: repeat(5, 1fr); gap: 0.35rem; }
.usual-widths button { min-width: 0; padding-inline: 0; }
.usual-widths [aria-pressed="true"] { background: var(--primary); color: var(--primary-foreground); }
