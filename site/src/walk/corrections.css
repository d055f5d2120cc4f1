form { display: grid; gap: 0.8rem; }
h2 { overflow-wrap: anywhere; }
footer { display: flex; gap: 0.5rem; }
.remove { margin-inline-end: auto; color: var(--destructive); }
