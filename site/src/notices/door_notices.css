.notices { display: grid; grid-template-columns: repeat(auto-fill, minmax(min(22rem, 100%), 1fr)); gap: 0.75rem; }

header { grid-column: 1 / -1; display: flex; flex-wrap: wrap; align-items: center; gap: 0.5rem; }
h2 { flex: 1 0 auto; font-size: 1.15rem; outline: none; }
header .alert { flex-basis: 100%; }

@media print {
  .notices { display: block; }
  header { display: none; }
}
