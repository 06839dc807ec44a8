.stage { grid-area: stage; position: relative; min-height: 0 }

canvas {
  position: absolute;
  inset: 0;
  width: 100%;
  height: 100%;
  cursor: crosshair;
  outline-offset: -3px;
  touch-action: none;
  user-select: none;
}

.notices {
  position: absolute;
  inset: auto 0.75rem 0.6rem;
  display: grid;
  justify-items: center;
  pointer-events: none;
}

.notices p {
  margin-top: 0.3rem;
  padding: 0.35rem 0.9rem;
  border-radius: 1rem;
  background: var(--amber);
  color: var(--earth);
  font-size: 0.85rem;
  font-weight: 600;
}

.report p { background: #cfe2f5 }
