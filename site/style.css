@import "stet/look";

@palette { color: #f0a850; gray: warm }

:root {
  --font-heading: "Iowan Old Style", Palatino, Georgia, serif;
  --earth: #1c1311;
  --raised: #2b1c18;
  --line: #45302a;
  --faint: #bfa998;
  --cream: #f7e9d4;
  --amber: #ffb866;
}

body { background: var(--earth) }

.toasts { --toasts-inset: 0.6rem auto auto 0.6rem }

main {
  display: grid;
  grid-template:
    "stage panel" minmax(0, 1fr)
    "notices panel" auto
    "caption panel" auto
    "tools panel" auto / minmax(0, 1fr) 21rem;
  height: 100dvh;
  background: var(--earth);
  color: var(--cream);
}

/* This keeps them clear of the panel and the forecast. */
@media (820px < width < 1000px) {
  .toasts { max-width: calc(100vw - 35.5rem) }
}

@media (max-width: 820px) {
  main {
    grid-template:
      "stage" max(18rem, min(58svh, 120vw)) "notices" "caption" "tools" "panel" / minmax(0, 1fr);
    height: auto;
  }

  /* At the top, they'd cover the forecast. */
  .toasts { --toasts-inset: auto auto 0.6rem 0.6rem }
}

/* The whole layout for a phone that's held sideways, where only the panel scrolls. The views' own
   sheets come after this one, so each rule names an ancestor to outrank theirs. */
@media (540px <= width <= 1000px) and (height <= 480px) {
  main {
    grid-template:
      "stage tools" auto
      "stage outlook" auto
      "stage panel" minmax(0, 1fr)
      "notices panel" auto
      "caption panel" auto / minmax(0, 1fr) 15rem;
    height: 100dvh;
  }

  /* Anywhere else, they'd cover the picture or the tools. */
  .toasts { --toasts-inset: auto 0.3rem 0.3rem auto; max-width: 14.4rem; max-height: calc(100dvh - 4.8rem) }
  .toasts * { font-size: 0.78rem; line-height: 1.2 }

  /* The picture has the height that's left, so these are fixed. The caption has room for four lines. */
  main .notices { height: 3.1rem; margin-block: 0.1rem 0 }
  main .caption { height: 3.7rem; margin: 0 0.4rem; font-size: 0.75rem; line-height: 1.2 }

  main .toolbar { gap: 0.3rem; padding: 0.4rem 0.4rem 0.1rem }
  .toolbar button { flex-direction: column; gap: 0.1rem; padding: 0.4rem 0; font-size: 0.75rem }
  .toolbar small, .toolbar kbd { display: none }

  /* The picture is too low to have the clock and the forecast over it. */
  main .outlook { grid-area: outlook; place-self: stretch; flex-direction: column; align-items: stretch; gap: 0; margin: 0 0.4rem 0.2rem }
  .outlook .clock { justify-content: center; gap: 0.3rem; padding: 0; font-size: 0.85rem }
  .outlook .forecast { max-width: none; padding: 0.2rem 0.4rem; font-size: 0.7rem }

  main aside { gap: 0.6rem; padding: 0.4rem 0.5rem 0.6rem; border: none; border-top: 1px solid var(--line) }
  aside h1 { font-size: 1.1rem }
  aside .figures, aside .ledger { gap: 0.3rem }
  .figures dt { font-size: 0.75rem }
  .figures dd { font-size: 1.1rem }
  aside > footer { flex-wrap: wrap; gap: 0.6rem; font-size: 0.78rem }

  /* The guide's button and its notice come before its words, so that they need no swipe. */
  aside .guide { display: grid }
  .guide .alert, .guide button { order: -1; margin: 0 0 0.75rem }
}
