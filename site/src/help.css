h3 { margin: 0 0 0.75rem; color: var(--amber); font-size: 1.25rem; font-weight: 500; outline: none }
ul { display: grid; gap: 0.5rem; padding: 0; font-size: 0.9rem; list-style: none }
p { color: var(--faint); font-size: 0.85rem }
