/* The column beside the plate. */
.findings { display: flex; flex-direction: column; gap: 0.9rem; padding: 1rem; overflow-y: auto }
.findings > * { flex: none }
.findings section:not(.verdict) { display: grid; grid-template-columns: minmax(0, 1fr); gap: 0.55rem }
.findings section > header { display: flex; align-items: center; justify-content: space-between; gap: 0.5rem }
.findings :is(h2, h3, p) { margin: 0 }
.findings h3 { font-size: 0.95rem }
.findings .muted { font-size: 0.875rem }

.verdict {
  --tone: var(--muted-foreground);
  display: grid;
  grid-template-columns: auto 1fr;
  align-content: center;
  gap: 0.2rem 0.65rem;
  min-height: 7.5rem;
  padding: 0.9rem 1rem;
  border: 1px solid color-mix(in oklab, var(--tone) 40%, transparent);
  border-radius: 0.75rem;
  background: color-mix(in oklab, var(--tone) 9%, transparent);
}

.verdict.passed { --tone: light-dark(#117a3d, #5be398) }
.verdict.failed { --tone: light-dark(#c22727, #ff8a8a) }
.verdict svg { width: 1.5rem; height: 1.5rem; color: var(--tone) }
.verdict h2 { color: var(--tone); font-size: 1.15rem; line-height: 1.5rem }
.verdict p { grid-column: 2; font-size: 0.9rem }

.cautions { display: grid; gap: 0.35rem; margin: 0; padding: 0; list-style: none; font-size: 0.875rem; overflow-wrap: anywhere }
.cautions li { display: flex; gap: 0.5rem; margin: 0; color: light-dark(#8a5200, #ffc46b) }
.cautions svg { flex: none; margin-top: 0.15rem }

.choice { display: grid; justify-content: start; padding: 0.55rem 0.8rem; border: 1px solid var(--border); border-radius: 0.6rem; text-align: start }
.choice:hover { background: var(--muted) }
.choice[aria-pressed="true"] { border-color: var(--primary); box-shadow: inset 0 0 0 1px var(--primary) }
.choice small { color: var(--muted-foreground) }

.setting { display: flex; align-items: center; gap: 0.45rem; font-size: 0.85rem; font-weight: 400; white-space: nowrap }
.setting input { width: 4.2rem; text-align: end }

.dot {
  display: inline-grid;
  flex: none;
  place-items: center;
  width: 1.4rem;
  height: 1.4rem;
  border-radius: 50%;
  background: var(--piece);
  color: #10151c;
  font-size: 0.8rem;
  font-weight: 700;
}

.load { display: grid; grid-template-columns: auto 1fr 8.5rem; align-items: center; gap: 0.6rem }
.load .track { height: 0.6rem; border-radius: 1rem; background: var(--muted); overflow: hidden }
.load .track span { display: block; height: 100%; border-radius: inherit; background: var(--piece) }
.load .amount { font-size: 0.9rem; font-variant-numeric: tabular-nums; text-align: end }
.load.unpressed .amount { color: light-dark(#c22727, #ff8a8a); font-weight: 600 }
.load.unpressed .track span { background: repeating-linear-gradient(135deg, #e04848 0 4px, transparent 4px 7px) }

.guidance { display: flex; align-items: center; gap: 0.6rem; min-height: 2.6rem; font-size: 0.9rem }
.guidance .swatch { flex: none; width: 1.4rem; height: 0.5rem; border-radius: 1rem; background: var(--good) }

.topic { display: grid; grid-template-columns: minmax(0, 1fr); gap: 0.9rem; padding: 0 }
.stop-choice { display: grid; grid-template-columns: repeat(3, 1fr); gap: 0.5rem }
.stop-choice .choice { display: flex; align-items: center; justify-content: center; gap: 0.4rem }

.shifts :is(th, td) { padding-inline: 0.45rem; white-space: nowrap }
.shifts small { color: var(--muted-foreground) }
.shifts td:has(.marked) { background: color-mix(in oklab, var(--primary) 11%, transparent) }
.shift.notable, .used.over { color: light-dark(#a34d00, #ffc46b); font-weight: 700 }
.allowance { font-size: 0.9rem }

/* The column is too narrow for names, so each runs on under its row's figures. */
.shifts:has(.point-name) td { overflow: visible; vertical-align: baseline }
.findings .shifts .point-name { display: block; width: 0; font-size: 0.8rem }
.findings .shifts:has(.used) :is(th, td) { padding-inline: 0.15rem; font-size: 0.78rem }

/* A finger needs more room, to tick one box and not the next. */
@media (pointer: coarse) {
  .keep { padding-block: 0.5rem }
}

.present { font-size: 0.9rem }
.present .used { display: block }
.suggestion { grid-template-columns: 10rem 1fr; align-items: center; gap: 0.8rem; padding: 0.4rem }
.suggestion svg { width: 100%; height: 6.6rem; border-radius: 0.4rem; background: var(--plate) }
.suggestion > span { display: grid; gap: 0.1rem }
.suggestion .probe :is(.tag, .pointer) { display: none }
.suggestion small.warning { color: light-dark(#8a5200, #ffc46b) }
