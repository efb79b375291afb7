.ledger { display: flex; flex-direction: column; }
.ledger > header { align-items: center; }
.ledger > header > :global(button) { height: 1.5rem; min-height: 0; font-size: 0.85rem; }
.tally { display: flex; flex: 1; flex-wrap: wrap; gap: 0 0.6rem; }
.fees { color: var(--red-ink); white-space: normal; }

.entries { min-height: 0; max-height: 24rem; margin: 0; padding: 0; border: 0; border-radius: 0; background: none; }

/* The table sizes its columns inline, for text. These hold pictures, and have to fit a phone. */
.entries :global(table) { width: 100%; min-width: 0 !important; table-layout: auto !important; }

.entries :global(:is(th, td)) {
  width: auto !important;
  height: auto;
  padding: 0.1rem 0;
  overflow: visible;
  border-color: var(--ruling);
  background: var(--paper);
  text-align: center;
}

.entries :global(th) { color: var(--faded-ink); font: 600 0.68rem var(--typewriter); vertical-align: bottom; }
.entries :global(th > span) { display: inline-block; margin-bottom: 0.2rem; writing-mode: vertical-rl; rotate: 180deg; }
.entries :global(th button) { margin: 0; padding-inline: 0.1rem; gap: 0; }

.answer { display: inline-grid; padding: 0.12rem; border-radius: 5px; vertical-align: middle; }
.answer.differs { background: #eedcab; }
.answer.corrected { position: relative; }
.answer.corrected::after { content: ""; position: absolute; inset: 50% 0 auto; border-top: 2px solid var(--red-ink); rotate: -35deg; }

/* It wraps to the width of the stamps, and never widens their column. */
.correction { display: block; width: 0; min-width: 100%; margin-top: 0.1rem; color: var(--ink); font-size: 0.8rem; line-height: 1.1; white-space: normal; }

.check { display: inline-grid; padding: 0.1rem; border-radius: 50%; color: var(--green-ink); vertical-align: middle; }
.check.disagrees { color: var(--bright-paper); background: var(--red-ink); }

.copy {
  min-width: 1.7rem;
  height: 1.7rem;
  min-height: 0;
  padding: 0 0.2rem;
  border: 1px solid var(--ruling);
  border-radius: 1rem;
  background: var(--bright-paper);
  font: 600 0.8rem var(--typewriter);
}

.copy:hover { border-color: var(--blue-ink); }
.copy.current { color: var(--paper); background: var(--blue-ink); }
.footnote { margin: auto 0 0; padding-top: 0.5rem; color: var(--faded-ink); font-size: 0.85rem; font-style: italic; }

/* Between the form and the map, the ledger is as tall as they are. */
@media (width >= 78.75em) {
  .entries { flex: 1 1 0; max-height: none; }
}

@media (width <= 30em) {
  .entries { --stamp-size: 0.55rem; }
  .answer { padding: 0.05rem; }
  .check { font-size: 0.7rem; }
  .answer :global(.pictogram) { width: 5.6vw; height: 5.6vw; }
}

/* A form's stamp goes on a line below its answers, where a large font or a mouse's scroll bars leave
   no room beside them. */
@media (width < 20em), (width < 24em) and (not (pointer: coarse)) {
  .entries { --stamp-size: 0.68rem; }
  .answer :global(.pictogram) { width: 6.5vw; height: 6.5vw; }
  .entries :global(tr) { display: grid; grid-template-columns: 2.4rem repeat(8, minmax(0, 1fr)); border-bottom: 1px solid var(--ruling); }
  .entries :global(:is(th, td)) { display: block; align-content: center; border: 0; }
  .entries :global(tr > :nth-child(10)) { grid-area: 2 / 2 / auto / span 8; }
  .entries :global(tr > :last-child) { grid-area: 2 / 1; }
  .entries :global(th:last-child > span) { margin: 0; writing-mode: horizontal-tb; rotate: none; white-space: normal; }
}

/* Forced colors remove any background that isn't one of the system's. */
@media (forced-colors: active) {
  .answer.differs { background: Mark; }
  .copy.current { border: 3px solid Highlight; }
}
