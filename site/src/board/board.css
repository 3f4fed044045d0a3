.board {
  display: block;
  width: 100%;
  overflow: visible;
  pointer-events: none;
  touch-action: manipulation;
  user-select: none;
  -webkit-tap-highlight-color: transparent;
}

.cheer {
  fill: var(--coral);
  stroke: var(--paper);
  stroke-width: 12;
  stroke-linejoin: round;
  paint-order: stroke;
  font-family: var(--font-heading);
  font-weight: 800;
  text-anchor: middle;
}

@media (prefers-reduced-motion: no-preference) {
  .cheer { animation: cheer 1800ms forwards }
}

@keyframes cheer {
  0% { scale: 0.3 }
  12% { scale: 1.12 }
  20%, 80% { scale: 1; opacity: 1 }
  100% { translate: 0 -24px; opacity: 0 }
}
