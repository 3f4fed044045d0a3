.board {
  display: block;
  width: 100%;
  overflow: visible;
  pointer-events: none;
  touch-action: manipulation;
  user-select: none;
  -webkit-tap-highlight-color: transparent;
}
