@import "stet/look";

@palette { color: #f0a850; gray: warm }

:root {
  --font-heading: "Iowan Old Style", Palatino, Georgia, serif;
  --earth: #1c1311;
  --raised: #2b1c18;
  --line: #45302a;
  --faint: #bfa998;
  --cream: #f7e9d4;
  --amber: #ffb866;
}

body { background: var(--earth) }

.toasts { --toasts-inset: 0.6rem auto auto 0.6rem }

main {
  display: grid;
  grid-template:
    "stage panel" minmax(0, 1fr)
    "notices panel" auto
    "caption panel" auto
    "tools panel" auto / minmax(0, 1fr) 21rem;
  height: 100dvh;
  background: var(--earth);
  color: var(--cream);
}

/* This keeps them clear of the panel and the forecast. */
@media (820px < width < 1000px) {
  .toasts { max-width: calc(100vw - 35.5rem) }
}

@media (max-width: 820px) {
  main {
    grid-template:
      "stage" max(18rem, min(58svh, 120vw)) "notices" "caption" "tools" "panel" / minmax(0, 1fr);
    height: auto;
  }

  /* At the top, they'd cover the forecast. */
  .toasts { --toasts-inset: auto auto 0.6rem 0.6rem }
}

/* On a phone that's held sideways, only the panel scrolls. The views' own sheets use this query too. */
@media (540px <= width <= 1000px) and (height <= 480px) {
  main {
    grid-template:
      "stage tools" auto
      "stage outlook" auto
      "stage panel" minmax(0, 1fr)
      "notices panel" auto
      "caption panel" auto / minmax(0, 1fr) 15rem;
    height: 100dvh;
  }

  /* Anywhere else, they'd cover the picture or the tools. */
  .toasts { --toasts-inset: auto 0.3rem 0.3rem auto; max-width: 14.4rem; max-height: calc(100dvh - 4.8rem) }
  .toasts * { font-size: 0.78rem; line-height: 1.2 }
}
