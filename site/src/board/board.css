.board { display: block; width: 100%; overflow: visible; user-select: none }
.cell { fill: rgb(255 250 232 / 0.42); stroke: rgb(176 136 70 / 0.2); stroke-width: 1.5; stroke-linejoin: round }
