@import "stet/look";

@palette { color: #27493f; gray: warm }

/* Lengths are in rems, and media queries in ems, so that the layout follows the browser's font. At
   24 pixels, the narrowest phone is just over 13em wide. */

/* The page is paper on a green leather desk, by day and by night. */
:root {
  color-scheme: light;
  --font-sans: "Iowan Old Style", "Palatino Linotype", Palatino, Georgia, "Liberation Serif", serif;
  --font-heading: var(--font-sans);
  --typewriter: "American Typewriter", "Courier New", "Liberation Mono", monospace;
  --font-size: 1rem;
  --radius: 3px;
  --leather: #223d35;
  --paper: #faf3e1;
  --bright-paper: #fffdf6;
  --manila: #ead7a8;
  --ruling: #d9cba8;
  --ink: #33291f;
  --faded-ink: #6b5c47;
  --red-ink: #b02e26;
  --green-ink: #1f6b42;
  --blue-ink: #2a4f94;
  --brass: #e9c46f;
}

body {
  min-height: 100dvh;
  color: var(--ink);
  background: radial-gradient(ellipse at 50% 0, #35594d, transparent 80%) no-repeat var(--leather);
}

.paper {
  min-width: 0;
  padding: 0.9rem 1rem 1rem;
  border-radius: 2px;
  background: var(--paper);
  box-shadow: 0 1px 2px #0006, 0 10px 24px #0004;
}

.paper > header {
  display: flex;
  align-items: baseline;
  justify-content: space-between;
  gap: 0.5rem;
  margin-bottom: 0.6rem;
  padding-bottom: 0.35rem;
  border-bottom: 3px double var(--ink);
}

.paper h2 { margin: 0; font-size: 1.2rem; }

.caption {
  color: var(--faded-ink);
  font: 600 0.72rem var(--typewriter);
  text-transform: uppercase;
  white-space: nowrap;
}

.pictogram { flex: none; width: 1.6rem; height: 1.6rem; max-width: none; }
.likeness { display: block; width: 100%; }

/* A question is a field's name and its three answers, each of which covers its own input. */
.question {
  display: grid;
  grid-template-columns: 5.6rem repeat(3, minmax(0, 1fr));
  align-items: center;
  gap: 0.2rem;
  padding: 0.15rem 0;
  border-bottom: 1px solid var(--ruling);
}

.choice {
  position: relative;
  display: flex;
  align-items: center;
  gap: 0.35rem;
  padding: 0.2rem 0.4rem;
  border: 2px solid transparent;
  border-radius: 1.1rem 0.9rem 1.2rem 0.8rem / 0.9rem 1.2rem 0.8rem 1.1rem;
  font-size: 0.95rem;
  font-weight: 400;
  white-space: nowrap;
}

.choice input { position: absolute; inset: 0; width: 100%; height: 100%; margin: 0; opacity: 0; }
.choice input:enabled { cursor: pointer; }
.choice:has(:enabled):hover { background: #2a4f9414; }
.choice:has(:checked) { border-color: var(--blue-ink); color: var(--blue-ink); background: var(--bright-paper); }
.choice:has(:focus-visible) { outline: 2px solid var(--ink); outline-offset: 1px; }

@media (width <= 27.5em) {
  .paper { padding-inline: 0.6rem; }
  .question { grid-template-columns: 4.9rem repeat(3, minmax(0, 1fr)); gap: 0; }
  .question .caption { font-size: 0.64rem; }
  .choice { gap: 0.2rem; padding: 0.3rem 0.2rem; font-size: 0.85rem; }
}

/* On the narrowest phones, there's no room for a word beside its picture. */
@media (width < 23.4em) {
  .choice { flex-direction: column; line-height: 1; }
}

/* With a large font there's no room for a field's name beside its answers, either. */
@media (width < 20em) {
  .paper { padding-inline: 0.4rem; }
  .paper > header { flex-wrap: wrap; row-gap: 0; }
  .question { grid-template-columns: repeat(3, minmax(0, 1fr)); }
  .question .caption { grid-column: 1 / -1; }
  .choice { padding-inline: 0; }
  dialog { max-width: calc(100% - 0.8rem); }
  [role="menuitem"] { height: auto; white-space: normal; }
}

/* The whole form fits a laptop's window, even below a winner's banner. As the window gets lower, the
   rows close up, then the rest of the form does (application.css), and then the type is smaller. */
@media (width > 57.5em) and (height <= 57.5em) {
  .question { padding-block: 0.05rem; }
  .choice { padding-block: 0.08rem; }
}

@media (width > 57.5em) and (height <= 49.4em) {
  /* This takes a tenth off the usual 16 pixels, and nothing off a font of 18 or more. */
  :root { --font-size: max(15px, 1rem); font-size: clamp(90%, 200% - 17.6px, 100%); }
}

/* At the bottom of a phone, a toast would cover the form's button. */
@media (width <= 57.5em) {
  .toasts { --toasts-inset: 0.5rem 0.5rem auto auto; }
}

/* On a phone, a toast's buttons would leave its words a narrow column. */
@media (width <= 27.5em) {
  .toast { flex-wrap: wrap; justify-content: end; }
  .toast:has(button + button) > span { flex-basis: 100%; }
}

/* Forced colors would draw every answer's transparent ring. */
@media (forced-colors: active) {
  .choice:not(:has(:checked)) { border-color: Canvas; }
}
