/* The part on the move. Its view sets --across, --up and --turn to where the motion ends. */
.displaced { transform: translate(var(--across), var(--up)) rotate(var(--turn)) }

@media (prefers-reduced-motion: no-preference) {
  .displaced.escaping { animation: escape 2.4s ease-in-out infinite }
  .displaced.settling { animation: settle 0.6s ease-out }
  .displaced.rocking { animation: rock 1.6s ease-in-out -0.8s infinite alternate }
}

@keyframes escape {
  0%, 12%, 100% { transform: translate(0, 0) rotate(0deg) }
  55%, 70% { transform: translate(var(--across), var(--up)) rotate(var(--turn)) }
}

@keyframes settle {
  from { transform: translate(0, 0) rotate(0deg) }
}

@keyframes rock {
  from { transform: translate(calc(-1 * var(--across)), calc(-1 * var(--up))) rotate(calc(-1 * var(--turn))) }
}

.seat { fill: #ffffff10; stroke: var(--ruler); stroke-width: 0.5; stroke-dasharray: 2 2 }
.drift { --arrow: var(--moving) }
.force { --arrow: color-mix(in oklab, var(--piece) 72%, black) }
.sight-line { stroke: color-mix(in oklab, var(--piece) 80%, black); stroke-width: 0.6; stroke-dasharray: 2.5 2 }
.pivot { fill: var(--moving); stroke: var(--hole); stroke-width: 0.9 }
.gap { fill: #ff4d4d22; stroke: #ff5d5d; stroke-width: 0.9 }
.speck { fill: #c98a3c; stroke: var(--moving); stroke-width: 0.7 }
.arrow.reading { --arrow: var(--ruby) }
.pill { fill: #4a0d22; stroke: var(--ruby); stroke-width: 0.4 }
.tag.reading { fill: #fff; font-size: 4.6px }
.board:has(.pill) .probe :is(.tag, .pointer) { display: none }
