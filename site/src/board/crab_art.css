.body { stroke: #7d2c17; stroke-width: 1.5; stroke-linecap: round; stroke-linejoin: round }
.legs, .stalks { fill: none; stroke: #a8431f; stroke-width: 2.6 }
.eyes { transform-origin: 0 -17px }
.sweat { fill: #a9e4ff; stroke: #2f86b3; stroke-width: 1 }
.snore { fill: none; stroke: #5b4a8c; stroke-width: 1.8 }
.tail { stroke: #7d2c17; stroke-width: 1.5 }
text { fill: var(--ink); font-size: 17px; font-weight: 800; text-anchor: middle }
.meter { fill: #fffaf0; stroke: #d9bf8e }
.pip { fill: #e8dbc0 }
.pip.filled { fill: #cf3f22 }

@media (prefers-reduced-motion: no-preference) {
  .eyes { animation: blink 6s infinite }
  .bursting { animation: squirm 2.6s infinite }
  .out .body { animation: scuttle 110ms infinite alternate }
}

@keyframes blink { 0%, 96%, 100% { scale: 1 1 } 98% { scale: 1 0.1 } }
@keyframes squirm { 0%, 76%, 100% { rotate: 0deg } 82%, 94% { rotate: -5deg } 88% { rotate: 5deg } }
@keyframes scuttle { from { rotate: -6deg } to { rotate: 6deg; translate: 0 -2px } }
