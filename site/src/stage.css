.stage { grid-area: stage; position: relative; min-height: 0 }

canvas {
  position: absolute;
  inset: 0;
  width: 100%;
  height: 100%;
  cursor: crosshair;
  outline-offset: -3px;
  touch-action: none;
  user-select: none;
}

/* They have a strip to themselves, whose height is fixed so that the picture doesn't jump. */
.notices {
  grid-area: notices;
  display: flex;
  align-items: center;
  justify-content: center;
  height: 2.4rem;
  margin: 0.25rem 0.2rem -0.35rem;
}

.notices p {
  margin: 0 0.15rem;
  padding: 0.35rem 0.9rem;
  border-radius: 1rem;
  background: var(--amber);
  color: var(--earth);
  font-size: 0.85rem;
  font-weight: 600;
  line-height: 1.15;
  text-align: center;
}

.report p { min-width: 6rem; background: #cfe2f5 }

/* Beside a report, the longest notice takes two lines here, and three on a phone. */
@media (max-width: 1200px) {
  .notices p { padding: 0.25rem 0.5rem; font-size: 0.75rem }
}

@media (max-width: 440px) {
  .notices { height: 3.1rem }
}
