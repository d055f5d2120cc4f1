.trial { border: 2px dashed var(--tried); }
h2 { color: var(--tried); }
footer { display: flex; flex-wrap: wrap; align-items: center; gap: 0.5rem; }
p { flex: 1 1 18rem; font-size: 1.02rem; font-weight: 650; line-height: 1.4; }

@media print {
  button { display: none; }
}
