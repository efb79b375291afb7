/* The page is paper on a green leather desk, by day and by night. */
:root {
  color-scheme: light;
  --font-sans: "Iowan Old Style", "Palatino Linotype", Palatino, Georgia, "Liberation Serif", serif;
  --font-heading: var(--font-sans);
  --typewriter: "American Typewriter", "Courier New", "Liberation Mono", monospace;
  --font-size: 1rem;
  --radius: 3px;
  --leather: #223d35;
  --paper: #faf3e1;
  --bright-paper: #fffdf6;
  --manila: #ead7a8;
  --ruling: #d9cba8;
  --ink: #33291f;
  --faded-ink: #6b5c47;
  --red-ink: #b02e26;
  --green-ink: #1f6b42;
  --blue-ink: #2a4f94;
  --brass: #e9c46f;
}

body {
  min-height: 100dvh;
  color: var(--ink);
  background: radial-gradient(ellipse at 50% 0, #35594d, transparent 80%) no-repeat var(--leather);
}

.paper {
  min-width: 0;
  padding: 0.9rem 1rem 1rem;
  border-radius: 2px;
  background: var(--paper);
  box-shadow: 0 1px 2px #0006, 0 10px 24px #0004;
}

.paper > header {
  display: flex;
  align-items: baseline;
  justify-content: space-between;
  gap: 0.5rem;
  margin-bottom: 0.6rem;
  padding-bottom: 0.35rem;
  border-bottom: 3px double var(--ink);
}

.paper h2 { margin: 0; font-size: 1.2rem; }

.caption {
  color: var(--faded-ink);
  font: 600 0.72rem var(--typewriter);
  text-transform: uppercase;
  white-space: nowrap;
}

.pictogram { flex: none; width: 1.6rem; height: 1.6rem; max-width: none; }
.likeness { display: block; width: 100%; }

/* A question is a field's name and its three answers, each of which covers its own input. */
.question {
  display: grid;
  grid-template-columns: 5.6rem repeat(3, minmax(0, 1fr));
  align-items: center;
  gap: 0.2rem;
  padding: 0.15rem 0;
  border-bottom: 1px solid var(--ruling);
}

.choice {
  position: relative;
  display: flex;
  align-items: center;
  gap: 0.35rem;
  padding: 0.2rem 0.4rem;
  border: 2px solid transparent;
  border-radius: 1.1rem 0.9rem 1.2rem 0.8rem / 0.9rem 1.2rem 0.8rem 1.1rem;
  font-size: 0.95rem;
  font-weight: 400;
  white-space: nowrap;
}

.choice input { position: absolute; inset: 0; width: 100%; height: 100%; margin: 0; opacity: 0; }
.choice input:enabled { cursor: pointer; }
.choice:has(:enabled):hover { background: #2a4f9414; }
.choice:has(:checked) { border-color: var(--blue-ink); color: var(--blue-ink); background: var(--bright-paper); }
.choice:has(:focus-visible) { outline: 2px solid var(--ink); outline-offset: 1px; }

/* A card's sheet is a small copy of the form. */
.question.compact { grid-template-columns: 4.6rem repeat(3, minmax(0, 1fr)); gap: 0.1rem; margin: 0; padding: 0.05rem 0; }
.compact .caption { font-size: 0.64rem; }
.compact .choice { gap: 0.2rem; padding: 0.1rem 0.25rem; font-size: 0.85rem; }

/* Forced colors would draw every answer's transparent ring. */
@media (forced-colors: active) {
  .choice:not(:has(:checked)) { border-color: Canvas; }
}
