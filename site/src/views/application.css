.application { display: flex; flex-direction: column; gap: 0; }

/* The title wraps before it reaches the stamp. */
h2 { max-width: 60%; }

.attachment {
  position: relative;
  margin-bottom: 0.5rem;
  border: 1.5px solid var(--ink);
}

/* There's room for two lines, so that the answers stay put from one applicant to the next. */
.plea {
  display: grid;
  place-content: center;
  min-height: 2.9em;
  margin: 0;
  padding-bottom: 0.3rem;
  border-bottom: 1px solid var(--ruling);
  color: var(--blue-ink);
  font-size: 0.92rem;
  font-style: italic;
  line-height: 1.2;
  text-align: center;
  text-wrap: balance;
}

.fixed .choice:has(:checked) { border-color: var(--faded-ink); color: var(--ink); background: var(--manila); opacity: 1; }
.fixed .choice:not(:has(:checked)) { opacity: 0.35; filter: grayscale(1); text-decoration: line-through; }

.choice.struck { text-decoration: line-through 2px var(--red-ink); }
.choice.inked { border: 2px dashed var(--red-ink); color: var(--red-ink); }

.padlock {
  position: absolute;
  top: -0.25rem;
  right: -0.35rem;
  display: grid;
  padding: 0.18rem;
  border-radius: 50%;
  color: var(--paper);
  background: var(--faded-ink);
  font-size: 0.62rem;
}

.counter {
  display: flex;
  align-items: center;
  justify-content: space-between;
  gap: 0.75rem;
  padding-block: 0.5rem;
  border-top: 1.5px solid var(--ink);
}

.counter button { flex: none; height: 2.6rem; padding-inline: 1.2rem; font-size: 1.05rem; }
.verdict { margin: 0; font: 0.82rem/1.25 var(--typewriter); }
