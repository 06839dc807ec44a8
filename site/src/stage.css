.stage { grid-area: stage; position: relative; min-height: 0 }

canvas {
  position: absolute;
  inset: 0;
  width: 100%;
  height: 100%;
  cursor: crosshair;
  outline-offset: -3px;
  touch-action: none;
  user-select: none;
}

.notices {
  position: absolute;
  inset: auto 0.75rem 0.6rem;
  display: flex;
  flex-wrap: wrap;
  justify-content: center;
  pointer-events: none;
}

.notices p {
  margin: 0.3rem 0.15rem 0;
  padding: 0.35rem 0.9rem;
  border-radius: 1rem;
  background: var(--amber);
  color: var(--earth);
  font-size: 0.85rem;
  font-weight: 600;
}

.report p { background: #cfe2f5 }

/* Two notices fit on one row, so that they hide no more of the nest than one does. */
@media (max-width: 820px) {
  .notices { inset-inline: 0.2rem }
  .notices:has(.report p) p { padding: 0.25rem 0.5rem; font-size: 0.75rem }
}
