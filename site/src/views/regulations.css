h2:focus { outline: none; }
.outcome { max-width: none; margin: 0; font-size: 1.5rem; font-style: italic; line-height: 1.25; }
.accuracy { max-width: none; margin: 0.2rem 0 0; }
.comparison { margin: 0.6rem 0 0; font-size: 0.92rem; }
.comparison, .comparison :global(:is(tr, th, td)) { --row-background: transparent; border-color: var(--ruling); background: none; box-shadow: none; }
.guessed { color: var(--faded-ink); }
.hint { margin: 0.2rem 0 0; color: var(--faded-ink); font-size: 0.85rem; font-style: italic; }
