aside {
  grid-area: panel;
  display: flex;
  flex-direction: column;
  gap: 1rem;
  padding: 1.1rem 1.25rem;
  overflow-y: auto;
  border-inline-start: 1px solid var(--line);
}

h1 { margin: 0; font-size: 1.45rem; font-weight: 500 }

aside :global(h2) {
  margin-bottom: 0.35rem;
  color: var(--faint);
  font: 600 0.7rem var(--font-sans);
  letter-spacing: 0.08em;
  text-transform: uppercase;
}

.figures, .ledger, .legend {
  display: flex;
  justify-content: space-between;
  gap: 0.6rem;
  color: var(--faint);
  font-size: 0.8rem;
  font-variant-numeric: tabular-nums;
}

dd { color: var(--cream); font-size: 1.4rem; font-weight: 600; line-height: 1.2 }

.ledger { align-items: baseline }
.ledger span { flex: 1; text-align: center }
.ledger b { display: block; color: var(--cream); font-size: 1.15rem; line-height: 1.2 }

.legend { align-items: center }
.legend i { flex: 1; height: 0.35rem; border-radius: 1rem; background: linear-gradient(90deg, #ff5c9e, #ffd866, #63f5d2) }

footer { display: flex; justify-content: space-between; margin-top: auto; font-size: 0.85rem }

@media (max-width: 820px) {
  aside { padding-top: 0.4rem; border: none }
}
