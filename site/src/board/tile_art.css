svg { display: block; width: 100%; height: auto }
g { stroke-linejoin: round; stroke-linecap: round }
.shadow { fill: rgb(110 76 24 / 0.18) }
.gleam { fill: none; stroke: white; stroke-width: 3; opacity: 0.7 }
.seashell text { font-size: 23px; font-weight: 800; text-anchor: middle; letter-spacing: -1px }
.rock { stroke-width: 2 }

.lane { fill: none }
.verge { stroke: #d3b277; stroke-width: 32 }
.paving { stroke: #fffaea; stroke-width: 26 }
.tracks { stroke: #d3b277; stroke-width: 3.5; stroke-dasharray: 0 10 }

.ripple { fill: none; stroke: white; stroke-width: 1.5; transform-origin: -8px -6px }
.frond { stroke: #22603c; stroke-width: 1.5 }

@media (prefers-reduced-motion: no-preference) {
  .ripple { animation: ripple 3.5s ease-out infinite }
  .frond { animation: sway 2.4s ease-in-out infinite alternate }
}

@keyframes ripple { from { scale: 0.2 } to { scale: 1.3; opacity: 0 } }
@keyframes sway { from { rotate: -5deg } to { rotate: 5deg } }
