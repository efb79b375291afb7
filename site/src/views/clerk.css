/* It keeps its height while it's empty, or Submit could slide under a pointer that's on its button. */
.clerk {
  display: flex;
  align-items: center;
  gap: 0.75rem;
  min-height: 3rem;
  border-top: 1px dashed var(--faded-ink);
  outline: none;
}

p { flex: 1; margin: 0; line-height: 1.2; }
small { display: block; color: var(--faded-ink); font-size: 0.85rem; font-style: italic; }
button { flex: none; border: 1.5px solid; color: var(--red-ink); background: var(--bright-paper); }

@media (width <= 27.5em) {
  .clerk { min-height: 4.2rem; }
  button { width: 8.2rem; height: auto; padding: 0.3rem; line-height: 1.2; white-space: normal; }
}

@media (width < 20em) {
  .clerk { flex-direction: column; align-items: stretch; gap: 0.2rem; min-height: 5.8rem; padding-block: 0.2rem; font-size: 0.9rem; }
  button { width: auto; font-size: inherit; }
}
