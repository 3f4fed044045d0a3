@media (prefers-reduced-motion: no-preference) {
  .dropped { animation: drop 350ms cubic-bezier(0.3, 1.5, 0.6, 1) }
}

@keyframes drop { from { translate: 0 -22px; scale: 1.2; opacity: 0.3 } }
