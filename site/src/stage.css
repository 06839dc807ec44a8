.stage { grid-area: stage; position: relative; min-height: 0 }

canvas {
  position: absolute;
  inset: 0;
  width: 100%;
  height: 100%;
  cursor: crosshair;
  outline-offset: -3px;
  touch-action: none;
  user-select: none;
}
