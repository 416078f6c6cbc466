/* The board's handles, and the controls above and below it. */
.toolbar { display: flex; justify-content: center; gap: 0.25rem; padding: 0.6rem 0.5rem 0 }
.toolbar small { opacity: 0.75; font-variant-numeric: tabular-nums }
:is(.toolbar, .segmented) button[aria-pressed="true"] { background: #e8eef5; color: #10151c }

.board.adding { cursor: crosshair }
.board { width: 100%; height: 100%; outline: none; touch-action: none }

.handle { fill: none; stroke: transparent; stroke-width: 11; outline: none; cursor: grab }
.handle:hover, .handle:focus-visible { stroke: #ffffff26 }
.handle:active { cursor: grabbing }

.handle.edge { stroke-width: 7; cursor: pointer }
.handle.edge:is(:hover, :focus-visible) { stroke: #ffb04d66 }

.whole-part { fill: none; outline: none; pointer-events: none }
.whole-part.chosen { stroke: var(--moving); stroke-width: 0.9 }

.corner { fill: #fff; stroke: #10151c; stroke-width: 0.7; outline: none; cursor: move }
.corner.chosen { fill: var(--moving) }

.good { stroke: var(--good); stroke-width: 3; stroke-linecap: butt }
.selection { fill: none; stroke: var(--moving); stroke-width: 0.9 }
.probe-room { stroke: #f0386b38 }
.dimension { fill: none; stroke: #42536a; stroke-width: 0.5 }
.tag.measure { fill: #27364a; paint-order: stroke; stroke: var(--steel); stroke-width: 1.6 }

.inspector {
  position: relative;
  display: flex;
  flex-wrap: wrap;
  align-items: center;
  gap: 0.4rem 0.9rem;
  min-height: 3.5rem;
  padding: 0.5rem 1rem;
  border-top: 1px solid #ffffff1a;
}

.inspector h2 { min-width: 8.5rem; margin: 0; font-size: 0.95rem; font-variant-numeric: tabular-nums }
.inspector h2 small { color: var(--muted-foreground); font-weight: 400 }
.inspector .hint { flex: 1 1 16rem; margin: 0; font-size: 0.9rem }
.inspector .remove { margin-inline-start: auto }
.inspector input[type="range"] { width: 7rem }
.inspector output { width: 2.2rem; margin-inline-start: -0.5rem; font-size: 0.85rem }
.inspector .point-name input { width: 7.5rem; text-align: start }
.inspector select { width: 4.8rem }

/* There's always room for two rows here, or selecting a piece would shrink the plate mid-drag. */
@media (60rem < width <= 79rem) {
  .inspector { min-height: 5.75rem }
}

/* A touch screen's controls are larger. */
@media (pointer: coarse) and (width > 60rem) {
  .inspector { min-height: 4rem }
}

@media (pointer: coarse) and (60rem < width <= 82rem) {
  .inspector { min-height: 7rem }
}

/* The bench is at its narrowest beside the findings, or just before the phone's layout. */
@media (40rem < width <= 66rem) {
  .toolbar { gap: 0 }
  .toolbar button { gap: 0.3rem; padding-inline: 0.45rem }
}

/* It floats over the plate, so that the plate doesn't move under a drag when it appears. */
.complaint {
  position: absolute;
  inset: auto 0 calc(100% + 0.6rem);
  width: fit-content;
  max-width: 90%;
  margin: 0 auto;
  font-size: 0.9rem;
  pointer-events: none;
}

.complaint:not(:empty) { padding: 0.4rem 0.9rem; border-radius: 0.5rem; background: #ffd9a0; color: #3d2500 }

.sketch { fill: #d5dce426; stroke: var(--steel); stroke-width: 0.9 }
.sketch.next { stroke: var(--moving); stroke-dasharray: 2 2 }
.sketch-corner { fill: var(--steel) }
.sketch-corner.first { fill: var(--good) }
.tag.on-plate { fill: #fff; paint-order: stroke; stroke: var(--plate); stroke-width: 1.8 }
.inspector form { display: flex; align-items: center; gap: 0.6rem }
.guide ol { display: grid; gap: 0.5rem; margin: 0; padding-inline-start: 1.2rem }
.inspector button { align-self: center; margin-block: 0 }

/* The plate eases to a new zoom after a button, but has to keep up with fingers. */
.stage.touched .zoomable-picture { transition: none }

/* The zoom buttons have a strip of their own, down the side or on a phone under the plate. */
.stage { padding-right: 2.6rem }
.stage div:has(> button) { inset: 0.75rem 0.3rem auto auto; flex-direction: column }

@media (max-width: 40rem) {
  .stage { padding: 0 0 2.5rem }
  .stage div:has(> button) { inset: auto 0.6rem 0.4rem auto; flex-direction: row }
  .toolbar { gap: 0 }
  .toolbar button { flex: auto; flex-direction: column; gap: 0.1rem; height: auto; padding: 0.35rem 0; font-size: 0.75rem }
  .toolbar small { display: none }
  .inspector { padding-inline: 0.6rem }
}
