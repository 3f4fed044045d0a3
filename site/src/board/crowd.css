.plank { fill: #f7e9cd; stroke: #a9814a; stroke-width: 2.5; animation: appear 300ms }
.disc { fill: var(--gold); stroke: white; stroke-width: 2.5 }
text { fill: var(--ink); font-size: 17px; font-weight: 800; text-anchor: middle }

.burst {
  fill: none;
  stroke: var(--gold);
  stroke-width: 16;
  stroke-dasharray: 5 27.4;
  opacity: 0;
  animation: burst 600ms ease-out;
}

@keyframes appear { from { opacity: 0 } }
@keyframes burst { from { scale: 0.4; opacity: 1 } 60% { opacity: 1 } }
