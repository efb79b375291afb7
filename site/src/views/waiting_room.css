.waiting-room { display: grid; gap: 0.8rem; max-width: 32rem; margin: 8vh auto 0; text-align: center; }
figure { margin: 0; border: 1.5px solid var(--ink); }
figure :global(svg) { display: block; width: 100%; }
p { max-width: none; margin: 0; font-size: 1.25rem; font-style: italic; text-wrap: balance; }
small { color: var(--faded-ink); }
button { justify-self: center; }
