.ledger { display: flex; flex-direction: column; }
.ledger > header { align-items: center; }
.ledger > header > :global(button) { height: 1.5rem; min-height: 0; font-size: 0.85rem; }
.tally { display: flex; flex: 1; flex-wrap: wrap; gap: 0 0.6rem; }
.fees { color: var(--red-ink); white-space: normal; }

.entries { min-height: 0; max-height: 24rem; margin: 0; padding: 0; border: 0; border-radius: 0; background: none; }

/* The table sizes its columns inline, for text. These hold pictures, and have to fit a phone. */
.entries :global(table) { width: 100%; min-width: 0 !important; table-layout: auto !important; }

.entries :global(:is(th, td)) {
  width: auto !important;
  height: auto;
  padding: 0.1rem 0;
  overflow: visible;
  border-color: var(--ruling);
  background: var(--paper);
  text-align: center;
}

.entries :global(th) { color: var(--faded-ink); font: 600 0.68rem var(--typewriter); vertical-align: bottom; }
.entries :global(th > span) { display: inline-block; margin-bottom: 0.2rem; writing-mode: vertical-rl; rotate: 180deg; }
.entries :global(th button) { margin: 0; padding-inline: 0.1rem; gap: 0; }

.answer { display: inline-grid; padding: 0.12rem; border-radius: 5px; vertical-align: middle; }
.answer.differs { background: #eedcab; }
.answer.corrected { position: relative; }
.answer.corrected::after { content: ""; position: absolute; inset: 50% 0 auto; border-top: 2px solid var(--red-ink); rotate: -35deg; }

/* It wraps to the width of the stamps, and never widens their column. */
.correction { display: block; width: 0; min-width: 100%; margin-top: 0.1rem; color: var(--ink); font-size: 0.8rem; line-height: 1.1; white-space: normal; }

.check { display: inline-grid; padding: 0.1rem; border-radius: 50%; color: var(--green-ink); vertical-align: middle; }
.check.disagrees { color: var(--bright-paper); background: var(--red-ink); }

.copy {
  min-width: 1.7rem;
  height: 1.7rem;
  min-height: 0;
  padding: 0 0.2rem;
  border: 1px solid var(--ruling);
  border-radius: 1rem;
  background: var(--bright-paper);
  font: 600 0.8rem var(--typewriter);
}

.copy:hover { border-color: var(--blue-ink); }
.copy.current { color: var(--paper); background: var(--blue-ink); }
.footnote { margin: auto 0 0; padding-top: 0.5rem; color: var(--faded-ink); font-size: 0.85rem; font-style: italic; }

/* Forced colors remove any background that isn't one of the system's. */
@media (forced-colors: active) {
  .answer.differs { background: Mark; }
  .copy.current { border: 3px solid Highlight; }
}
