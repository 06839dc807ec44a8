.guide {
  padding: 0.9rem 1rem 1rem;
  border: 1px solid var(--line);
  border-radius: 0.75rem;
  background: var(--raised);
}

h3 { margin: 0; color: var(--amber); font-size: 1.15rem; font-weight: 500 }
p { margin-top: 0.35rem; font-size: 0.87rem; line-height: 1.45 }
.alert { margin-top: 0.75rem }
button { width: 100%; margin-top: 0.75rem }

.tally {
  display: flex;
  align-items: center;
  gap: 0.75rem;
  margin-top: 0.6rem;
  color: var(--faint);
  font-size: 0.8rem;
  white-space: nowrap;
}

/* On a phone, the button and its notice come before the words, so that they're on the first screen. */
@media (max-width: 820px) {
  .guide { display: grid }
  .alert, button { order: -1; margin: 0 0 0.75rem }
}
