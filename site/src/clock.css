.outlook {
  grid-area: stage;
  place-self: start end;
  z-index: 1;
  display: flex;
  flex-direction: column;
  align-items: end;
  gap: 0.3rem;
  margin: 0.6rem;
  /* The picture can still be drawn on under the forecast. */
  pointer-events: none;
}

.clock {
  flex: none;
  display: flex;
  align-items: center;
  gap: 0.3rem;
  padding: 0.2rem 0.25rem 0.2rem 0.8rem;
  border-radius: 2rem;
  background: #1c1311d9;
  font-size: 0.85rem;
  font-variant-numeric: tabular-nums;
  pointer-events: auto;
}

.forecast {
  max-width: 13rem;
  padding: 0.3rem 0.8rem;
  border-radius: 0.9rem;
  background: #1c1311d9;
  font-size: 0.8rem;
  line-height: 1.25;
  text-align: center;
}

.forecast b { white-space: nowrap }
.forecast.near { box-shadow: inset 0 0 0 1.5px #ffe14a }

span { margin-inline: 0.2rem }
button { border-radius: 50% }
button[aria-pressed="true"] { background: var(--amber); color: var(--earth) }

/* On a phone they share one row, so that they don't hide the top of the mound. */
@media (max-width: 820px) {
  .outlook { flex-direction: row-reverse; align-items: start; margin: 0.3rem }
  .clock { gap: 0.1rem; padding-inline-start: 0.5rem; font-size: 0.78rem }
  .forecast { padding: 0.25rem 0.4rem; font-size: 0.7rem }
}
