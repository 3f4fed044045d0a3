.ghost-piece { opacity: 0.75 }

.arrow, .arrow-number { translate: 5px -9px }
.arrow { fill: none; stroke-linecap: round; stroke-linejoin: round }
.halo { stroke: white; stroke-width: 11 }
.shaft { stroke: var(--teal); stroke-width: 6 }
.head { fill: var(--teal); stroke: white; stroke-width: 5; paint-order: stroke }

rect { stroke: white; stroke-width: 2 }
text { fill: white; font-size: 18px; font-weight: 800; text-anchor: middle }
.arrow-number circle { fill: var(--teal); stroke: white; stroke-width: 2.5 }
.arrow-number text { font-size: 16px; letter-spacing: -1px }
.length { fill: var(--teal) }
.meal { fill: #2b7a3f }
.tap-again { fill: var(--ink) }
.hint-mark { fill: var(--coral) }
.then { fill: var(--plum) }

@media not (pointer: coarse) {
  .tap-again { display: none }
}

@media (width < 36rem) or (max-height: 30rem) {
  :is(.length, .tap-again, .then g, .hint-mark g, .arrow-number) > * { scale: 1.35 }
}

.suggestion text { fill: var(--teal) }
.suggestion circle { fill: #fffdf5; stroke: var(--teal); stroke-width: 3; stroke-dasharray: 9 5.9 }

@media (prefers-reduced-motion: no-preference) {
  .suggestion circle { animation: beckon 900ms ease-in-out infinite alternate }
}

@keyframes beckon { to { scale: 1.12 } }
