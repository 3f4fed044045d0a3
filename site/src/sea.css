.sea { position: relative; z-index: 1; background: linear-gradient(var(--deep), var(--shallows)); color: white }
.bar { display: flex; align-items: center; justify-content: space-between; gap: 0.5rem; max-width: 82rem; margin: auto; padding: 0.9rem 1.5rem 0.4rem }
h1 { margin: 0; color: inherit; font-size: 1.7rem; line-height: 1.1 }
h1 span { color: #ffe6a8; font-style: italic; white-space: nowrap }

.surf { position: absolute; top: calc(100% - 1px); width: 100%; height: 44px; pointer-events: none }
.water { fill: var(--shallows) }
.foam { fill: #f4fffd; transform: translateX(-18px) scaleY(1.4) }
.wet-sand { fill: rgb(150 110 50 / 0.14); transform: translateX(-50px) scaleY(1.9) }

@media (prefers-reduced-motion: no-preference) {
  .surf path { animation: roll 12s linear infinite }
  .surf .wet-sand { animation-duration: 19s }
}

@media (width < 52rem) {
  .bar { padding: 0.6rem 0.75rem 0.1rem }
  h1 { font-size: 1.1rem }
  h1 span { display: block }
}

@media (min-width: 36rem) and (max-height: 30rem) {
  .bar { padding: 0.3rem 0.75rem 0 }
  h1 { font-size: 1.1rem }
  h1 span { display: inline }
  .surf { scale: 1 0.4; transform-origin: top }
}

@keyframes roll { to { translate: -160px 0 } }
