@import "stet/look";

@palette { color: #ffd45e }

main {
  position: fixed;
  inset: 0;
  overflow: hidden;
  background: #0d4c84;
}

canvas {
  position: absolute;
  width: 100%;
  height: 100%;
  outline: none;
  touch-action: none;

  &.can-strike { cursor: grab }
  &.can-strike:active { cursor: grabbing }
}
