.cautions { border-color: var(--warning); }
h2 { color: var(--warning); }
