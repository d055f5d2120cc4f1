/* It's black on white whatever the device's theme, as it will be on the door. */
.notice {
  container-type: inline-size;
  display: flex;
  flex-direction: column;
  gap: 1rem;
  padding: 1.25rem;
  border: 3px solid black;
  background: white;
  color: black;
  line-height: 1.25;
  text-align: center;
  overflow-wrap: anywhere;
}

.notice :is(p, h3, h4, ul, li, small) { margin: 0; color: inherit; line-height: inherit; }
h3 { font-size: 1.75rem; font-weight: 800; }

.maximum { font-size: 6cqw; font-weight: 700; }
.maximum span { display: block; white-space: nowrap; }
.maximum strong { font-weight: 800; line-height: 1; }
.closed { padding-block: 1rem; font-size: 16cqw; font-weight: 800; }

.ways-out { padding-top: 0.75rem; border-top: 2px solid; text-align: start; }
h4 { padding-bottom: 0.25em; font-size: 1.1rem; font-weight: 800; }
ul { padding: 0; list-style: none; }
.further-on { font-weight: 700; text-align: start; }

.notice > small { margin-top: auto; font-size: 0.75rem; }

/* The page has a name, so that the report's paper is still the printer's choice. */
@page notice { size: A4 portrait; margin: 12mm; }

@media print {
  .notice { page: notice; break-inside: avoid; min-height: 250mm; gap: 4mm; padding: 6mm; }
  .notice + .notice { break-before: page; }
  hgroup p { font-size: 14pt; }
  h3 { font-size: 30pt; }
  .notice :is(.maximum, .closed) { margin-top: auto; }
  h4 { font-size: 20pt; }
  .in-large { font-size: 20pt; }
  .in-two_columns { columns: 2; column-gap: 4mm; font-size: 14pt; }
  .in-medium { font-size: 14pt; }
  .in-small { font-size: 9pt; }
  .further-on { font-size: 14pt; }
  .notice > small { font-size: 9pt; }
}
