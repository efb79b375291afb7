/* It comes and goes below the counter, so that neither the answers nor Submit move. */
.clerk { display: flex; flex-wrap: wrap; align-items: center; gap: 0.3rem 0.75rem; outline: none; }
.clerk:has(small, button) { margin: 0.5rem 0 -0.5rem; padding-top: 0.35rem; border-top: 1px dashed var(--faded-ink); }
p { flex: 1 1 10rem; margin: 0; line-height: 1.2; }
small { display: block; color: var(--faded-ink); font-size: 0.85rem; font-style: italic; }
button { flex: none; border: 1.5px solid; color: var(--red-ink); background: var(--bright-paper); }
