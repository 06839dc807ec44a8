.clock {
  grid-area: stage;
  place-self: start end;
  z-index: 1;
  display: flex;
  align-items: center;
  gap: 0.3rem;
  margin: 0.6rem;
  padding: 0.2rem 0.25rem 0.2rem 0.8rem;
  border-radius: 2rem;
  background: #1c1311d9;
  font-size: 0.85rem;
  font-variant-numeric: tabular-nums;
}

span { margin-inline: 0.2rem }
button { border-radius: 50% }
button[aria-pressed="true"] { background: var(--amber); color: var(--earth) }
