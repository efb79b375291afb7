.desk { position: relative; flex: 1; min-width: 0; padding: 0.25rem 0.5rem 0.25rem 0.1rem; border-right: 5px solid; }
.desk.skipped { background: repeating-linear-gradient(-45deg, transparent 0 6px, #33291f12 6px 12px); }
.heading { display: flex; flex-wrap: wrap; align-items: baseline; gap: 0 0.4rem; line-height: 1.25; }
.heading small { color: var(--faded-ink); font-size: 0.8rem; }
.heading select { position: relative; z-index: 1; width: auto; height: 1.5rem; min-height: 0; padding-block: 0; padding-left: 0.3rem; font-size: 0.8rem; }

.step { margin-left: auto; padding-inline: 0.3rem; border-radius: 2px; font: 600 0.68rem/1.5 var(--typewriter); text-transform: uppercase; }
.step.returned { color: var(--bright-paper); background: var(--red-ink); }
.step.waved { color: var(--bright-paper); background: var(--green-ink); }

/* The whole card presses the pencil, apart from its select. */
.pencil { position: static; width: auto; min-height: 0; margin-left: auto; padding: 0; align-self: center; }
.pencil:active { transform: none; translate: none; scale: none; }
.pencil::after { content: ""; position: absolute; inset: 0; cursor: pointer; }
.pencil:hover::after { background: #2a4f9410; }
.step + .pencil { margin-left: 0; }
.guess { margin: 0; font-size: 0.88rem; }
.unknown { color: var(--faded-ink); font-style: italic; }

:global(.guess-sheet) { --popover-width: min(23rem, 100vw - 1rem); }

:global(.guess-sheet > *) {
  padding: 0.6rem;
  border: 1.5px solid var(--ink);
  background: var(--paper);
  box-shadow: 0 8px 24px #0007;
}

.prompt { margin: 0 0 0.3rem; }
.question.own { background: var(--manila); }
.closing { display: flex; align-items: center; gap: 0.75rem; margin-top: 0.5rem; line-height: 1.2; }
.closing button { flex: none; }
