/* It keeps its height while it's empty, or Submit could slide under a pointer that's on its button. */
.clerk {
  display: flex;
  align-items: center;
  gap: 0.75rem;
  min-height: 3rem;
  border-top: 1px dashed var(--faded-ink);
  outline: none;
}

p { flex: 1; margin: 0; line-height: 1.2; }
small { display: block; color: var(--faded-ink); font-size: 0.85rem; font-style: italic; }
button { flex: none; border: 1.5px solid; color: var(--red-ink); background: var(--bright-paper); }
