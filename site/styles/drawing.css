/* The plate and what's on it. Lengths here are millimeters on the plate. */
:root {
  --plate: #222b36;
  --plate-edge: #3a4757;
  --hole: #10151c;
  --steel: #d5dce4;
  --steel-edge: #f6f9fc;
  --ruler: #8d9cae;
  --rough: #a35a14;
  --datum: #1d4fa8;
  --ruby: #f0386b;
  --good: #3ddc84;
  --moving: #ffd23f;
}

.stop-1 { --piece: #4db5ff }
.stop-2 { --piece: #b79cff }
.stop-3 { --piece: #3fd6cb }
.clamp { --piece: #ff8f45 }
.probe { --piece: #ff8fae }

svg.picture { display: block; stroke-linecap: round; stroke-linejoin: round; user-select: none }

.tag {
  font: 650 5px var(--font-sans);
  text-anchor: middle;
  dominant-baseline: central;
  pointer-events: none;
}

.tag.ruler { fill: var(--ruler); font-size: 4.6px; font-weight: 500 }
.tag.on-part { fill: #9c1440; paint-order: stroke; stroke: var(--steel); stroke-width: 1.4 }
.tag.on-bolt { fill: #10151c; font-size: 6.5px; font-weight: 750 }

.plate { fill: var(--plate); stroke: var(--plate-edge); stroke-width: 0.8 }
.hole { fill: var(--hole); stroke: var(--plate-edge); stroke-width: 0.5 }
.part { fill: var(--steel); fill-rule: evenodd; stroke: var(--steel-edge); stroke-width: 0.6 }
.rough { fill: none; stroke: var(--rough); stroke-width: 0.9 }

.datum .stripe { stroke: var(--datum); stroke-width: 1.2; stroke-linecap: butt }
.datum .leader { fill: var(--datum); stroke: var(--steel-edge); stroke-width: 0.5 }
.datum rect { fill: #fff; stroke: var(--datum); stroke-width: 0.7 }
.tag.letter { fill: var(--datum); font-size: 5.6px; font-weight: 750 }

.stylus { stroke: var(--ruler); stroke-width: 1 }
.pointer { stroke: var(--ruby); stroke-width: 0.35 }
.ruby { fill: var(--ruby); stroke: #ffd3df; stroke-width: 0.4 }

.arm { stroke: color-mix(in oklab, var(--piece) 55%, var(--plate)); stroke-width: 6 }
.slot { stroke: var(--plate); stroke-width: 1.6 }
.washer, .barrel { fill: var(--piece) }
.pin { fill: var(--piece); stroke: var(--steel-edge); stroke-width: 0.5 }
.rod { stroke: var(--steel); stroke-width: 2.2 }
.chevrons { fill: none; stroke: #5c2500; stroke-width: 1.1 }

.arrow .shaft { stroke: var(--arrow); stroke-width: 1.2 }
.arrow .barb { fill: var(--arrow) }
