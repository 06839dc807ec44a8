.toolbar {
  grid-area: tools;
  display: grid;
  grid-template-columns: repeat(4, minmax(0, 16rem));
  justify-content: center;
  gap: 0.5rem;
  padding: 0.5rem 0.75rem 0.75rem;
}

button {
  height: auto;
  justify-content: start;
  gap: 0.65rem;
  padding: 0.45rem 0.7rem;
  border: 1px solid var(--line);
  background: var(--raised);
  color: inherit;
  text-align: start;
}

button[aria-pressed="true"] {
  border-color: var(--chalk);
  background: color-mix(in srgb, var(--chalk) 16%, var(--raised));
  box-shadow: 0 0 0 1px var(--chalk);
}

button :global(svg) { flex: none; width: 1.4rem; height: 1.4rem; color: var(--chalk) }
small { display: block; color: var(--faint); font-size: 0.72rem; font-weight: 400; white-space: normal }
kbd { margin-inline-start: 0.5em; font-size: 0.68rem }

.tool-tunnel { --chalk: #ffffff }
.tool-wall { --chalk: #ffb866 }
.tool-garden { --chalk: #c4f582 }
.tool-erase { --chalk: #ff6b6b }

@media (max-width: 820px) {
  button { flex-direction: column; gap: 0.1rem; padding: 0.4rem }
  small, kbd { display: none }
}
