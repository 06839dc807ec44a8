/* The height is fixed, so that a longer caption doesn't resize the picture under the pointer. */
.caption {
  grid-area: caption;
  align-content: center;
  height: 2.3rem;
  margin: 0.25rem 0.75rem -0.35rem;
  color: var(--faint);
  font-size: 0.85rem;
  font-variant-numeric: tabular-nums;
  line-height: 1.25;
  text-align: center;
}

b { color: var(--cream) }
em { color: var(--amber); font-style: normal }

/* A held-up plan on a tile that would fall takes three lines here. */
@media (max-width: 1000px) {
  .caption { height: 3rem; font-size: 0.78rem }
}

/* With a planter too, it takes four on a phone. The picture has its own height there, so it may. */
@media (max-width: 820px) {
  .caption { height: auto; min-height: 3rem }
}
