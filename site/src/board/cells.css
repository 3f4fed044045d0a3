.cell {
  fill: rgb(255 250 232 / 0.42);
  stroke: rgb(176 136 70 / 0.2);
  stroke-width: 1.5;
  stroke-linejoin: round;
  pointer-events: all;
}

.cell:nth-child(5n), .cell:nth-child(11n + 2) { fill: rgb(255 250 232 / 0.25) }
.open { cursor: pointer }
.cell.in-range { fill: #d9eddc; stroke: #a5d0c0 }
.cell.foreseen { fill: #eadcf5; stroke: var(--plum); stroke-width: 3; stroke-dasharray: 9 6 }
.cell.hinted { fill: #ffe0d2; stroke: var(--coral); stroke-width: 3 }
.cell.aimed { fill: #fffdf5; stroke: var(--teal); stroke-width: 3 }
.cell.aimed.hinted { fill: #ffe0d2 }
.cell.vacant { fill: #ffe79a; stroke: var(--gold); stroke-width: 4 }
.cell:focus { outline: none }
.cell:focus-visible { stroke: var(--ink); stroke-width: 4 }
