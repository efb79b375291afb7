/* Every rule of ours that depends on the window's size is here, under the name of that size, since
   a media query can't take its number from a variable. Queries are in ems and lengths in rems, so
   that the layout follows the browser's font. The pixels given are at the usual font, of 16.

   The views' own sheets load after this one. Nesting a rule in .page lets it outrank theirs. */

/* THREE COLUMNS, from 1260 pixels wide. The ledger is as tall as the form and the map beside it. */
@media (width >= 78.75em) {
  .page .entries { flex: 1 1 0; max-height: none; }
}

/* TWO COLUMNS OR FEWER. A form that's taller than the window scrolls until its last row shows. */
@media (width < 78.75em) {
  .page {
    .papers { grid-template-columns: repeat(2, minmax(0, 1fr)); }
    .form-panel { position: sticky; top: min(0.5rem, 100dvh - 44rem); grid-row: span 2; align-self: start; }
  }
}

/* TWO COLUMNS OR MORE, over 920 pixels wide. As the window gets lower, the form closes up in three
   steps, so that all of it fits a laptop's window, even below a winner's banner. */
@media (width > 57.5em) {
  /* Beside the form, the ending's table can have less room than its columns ask for. */
  .page .comparison .wrap { min-width: 0; }

  /* LOW, up to 920 pixels high, which needn't equal the width above. The rows close up. */
  @media (height <= 57.5em) {
    .question { padding-block: 0.05rem; }
    .choice { padding-block: 0.08rem; }
  }

  /* LOWER, up to 850 pixels high. The rest of the form closes up. */
  @media (height <= 53.15em) {
    .page {
      .application { --foot-room: var(--closed-up-foot); }
      .attachment { margin-bottom: 0.1rem; }
      .plea { min-height: 2.6em; padding-bottom: 0.1rem; }
      .application .pictogram { width: 1.35rem; height: 1.35rem; }
      .counter { padding-block: 0.25rem; }
      .counter button { height: 2.2rem; }
    }
  }

  /* LOWEST, up to 790 pixels high. The usual font loses a tenth, and one of 18 or more nothing. */
  @media (height <= 49.4em) {
    :root { --font-size: max(15px, 1rem); font-size: clamp(90%, 200% - 17.6px, 100%); }
  }
}

/* ONE COLUMN. */
@media (width <= 57.5em) {
  /* At the bottom of a phone, a toast would cover the form's button. */
  .toasts { --toasts-inset: 0.5rem 0.5rem auto auto; }
  body .page { max-width: 38rem; }

  .page {
    .papers, main.debrief { grid-template-columns: minmax(0, 1fr); }
    .debrief .form-panel { grid-area: auto; }
    .form-panel { position: static; }
    .applicants { grid-template-columns: repeat(2, minmax(0, 1fr)); }
    .portrait { width: 2.2rem; height: 2.2rem; }
    .granted { top: -0.6rem; padding-block: 0; font-size: 0.6rem; }
    .who strong { font-size: 0.95rem; }
    .who small { font-size: 0.75rem; }
  }
}

/* LARGE PHONE, up to 480 pixels wide. The ledger's pictures shrink with the window. */
@media (width <= 30em) {
  .page .entries {
    --stamp-size: 0.55rem;
    .answer { padding: 0.05rem; }
    .answer .pictogram { width: 5.6vw; height: 5.6vw; }
    .check { font-size: 0.7rem; }
  }
}

/* PHONE, up to 440 pixels wide. */
@media (width <= 27.5em) {
  .paper { padding-inline: 0.6rem; }
  .question { grid-template-columns: 4.9rem repeat(3, minmax(0, 1fr)); gap: 0; }
  .question .caption { font-size: 0.64rem; }
  .choice { gap: 0.2rem; padding: 0.3rem 0.2rem; font-size: 0.85rem; }

  /* A toast's buttons would leave its words a narrow column. */
  .toast { flex-wrap: wrap; justify-content: end; }
  .toast:has(button + button) > span { flex-basis: 100%; }

  .page {
    .clerk { min-height: 4.2rem; }
    .clerk button { width: 8.2rem; height: auto; padding: 0.3rem; line-height: 1.2; white-space: normal; }
  }
}

/* SMALL PHONE, under 375 pixels wide. There's no room for a word beside its picture. */
@media (width < 23.4em) {
  .choice { flex-direction: column; line-height: 1; }

  /* The masthead's buttons take one line, which leaves more of the window for the form. */
  .page .tool { padding-inline: 0.35rem; }
}

/* CRAMPED, which is a phone with a large font. At 24 pixels, the narrowest is just over 13em wide.
   Whatever was side by side is stacked. */
@media (width < 20em) {
  .paper { padding-inline: 0.4rem; }
  .paper > header { flex-wrap: wrap; row-gap: 0; }
  dialog { max-width: calc(100% - 0.8rem); }
  [role="menuitem"] { height: auto; white-space: normal; }

  .page {
    .application { --foot-room: var(--stacked-foot); }
    .applicants { grid-template-columns: minmax(0, 1fr); }
    .question { grid-template-columns: repeat(3, minmax(0, 1fr)); }
    .question .caption { grid-column: 1 / -1; }
    .choice { padding-inline: 0; }
    .counter { gap: 0.3rem; min-height: 3.7rem; padding-block: 0.25rem; }
    .counter button { width: min-content; padding-inline: 0.6rem; line-height: 1; white-space: normal; }
    .clerk { flex-direction: column; align-items: stretch; gap: 0.2rem; min-height: 5.8rem; padding-block: 0.2rem; font-size: 0.9rem; }
    .clerk button { width: auto; font-size: inherit; }
    .pending li { flex-wrap: wrap; justify-content: end; }
    .resume { flex-basis: 100%; }
  }
}

/* CRAMPED LEDGER, which comes sooner where a mouse's scroll bars take room. A form's stamp goes on a
   line below its answers. */
@media (width < 20em), (width < 24em) and (not (pointer: coarse)) {
  .page .entries {
    --stamp-size: 0.68rem;
    .answer .pictogram { width: 6.5vw; height: 6.5vw; }
    tr { display: grid; grid-template-columns: 2.4rem repeat(8, minmax(0, 1fr)); border-bottom: 1px solid var(--ruling); }
    th, td { display: block; align-content: center; border: 0; }
    tr > :nth-child(10) { grid-area: 2 / 2 / auto / span 8; }
    tr > :last-child { grid-area: 2 / 1; }
    th:last-child > span { margin: 0; writing-mode: horizontal-tb; rotate: none; white-space: normal; }
  }
}
