/* The setup sheet, which is drawn for paper even on a screen. */
.setup-sheet {
  --plate: #fff;
  --plate-edge: #9aa5b1;
  --hole: #fff;
  --steel: #e6eaee;
  --steel-edge: #1c2530;
  --ruler: #46525f;
  width: min(52rem, 100% - 1rem);
  max-width: none;
  background: #fff;
  color: #10151c;
  font-size: 0.875rem;
  print-color-adjust: exact;
}

.setup-sheet > * + * { margin-top: 0.7rem }
.setup-sheet :is(h2, h3, p, ol) { margin: 0 }
.setup-sheet h2 { font-size: 1.4rem; overflow-wrap: anywhere }
.setup-sheet h3 { margin-bottom: 0.2rem; font-size: 0.95rem }
.setup-sheet > header { display: flex; align-items: center; gap: 0.5rem }
.setup-sheet hgroup { flex: 1 }
.setup-sheet section { break-inside: avoid }
.setup-sheet ol { padding-inline-start: 1.2rem }
.setup-sheet .tag:not(.on-bolt) { font-size: 7px }
.setup-sheet .rod { stroke: var(--ruler) }
.setup-sheet .note { margin-top: 0.3rem; color: #46525f; font-size: 0.75rem }
.setup-sheet .allowance { margin-top: 0.3rem; font-size: inherit }
.setup-sheet table { width: 100%; table-layout: fixed }
.setup-sheet :is(th, td) { height: auto; padding-block: 0.12rem; background: none }
.setup-sheet .shifts:has(.point-name) th:first-child { width: 36% }
.setup-sheet .point-name { white-space: normal; overflow-wrap: anywhere }

.sheet-columns { display: grid; grid-template-columns: 1.7fr 1fr; align-items: center; gap: 1rem }

.stamp { padding: 0.45rem 0.8rem; border: 2px solid #c22727; border-radius: 0.4rem; overflow-wrap: anywhere }
.stamp.passed { border-color: #117a3d }

.signatures { display: flex; gap: 1.5rem; padding-top: 1.8rem; color: #46525f; font-size: 0.75rem }
.signatures span { flex: 1; border-top: 1px solid }

@media screen and (max-width: 40rem) {
  .sheet-columns { grid-template-columns: minmax(0, 1fr) }
  .setup-sheet table { table-layout: auto }
  .setup-sheet .shifts:has(.point-name) th:first-child { width: auto }
  .setup-sheet .point-name { display: block; width: 0; white-space: nowrap }
  .setup-sheet:has(.used, .datum) :is(th, td) { padding-inline: 0.12rem; font-size: 0.72rem }
}

@media print {
  .app { display: block; height: auto }
  .app:has(.setup-sheet) > :not(.setup-sheet) { display: none }
  .setup-sheet { width: 100%; padding: 0; font-size: 0.8rem }
  .setup-sheet :is(th, td) { padding-block: 0.03rem }
  .setup-sheet:has(.used) .sheet-columns { grid-template-columns: 1.1fr 1fr }
  .setup-sheet > header button { display: none }
}
