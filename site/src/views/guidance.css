figure { margin: 0; border: 1.5px solid var(--ink); }
figure :global(svg) { display: block; width: 100%; }
.aim { margin: 0.8rem 0; font-size: 1.15rem; font-style: italic; line-height: 1.3; }
ol { display: grid; gap: 0.6rem; margin: 0; padding-left: 1.4rem; line-height: 1.35; }
li { margin: 0; }
li::marker { color: var(--red-ink); font-weight: 700; }
