/* The foot has three shapes, and sizes.css says which is in use. Each of these is at least that
   shape's height, whatever the clerk has to say, which test/large_fonts.py checks. */
:global(.application) {
  --usual-foot: 8.5rem;
  --closed-up-foot: 6rem;
  --stacked-foot: 10rem;
  --foot-room: var(--usual-foot);
}

/* The button, the verdict and the clerk stay in sight in a window that's shorter than the form. */
.foot { margin-bottom: -0.6rem; background: var(--paper); }
.foot.pinned { position: sticky; bottom: 0; }

/* A jump to Submit brings the clerk with it, so that it doesn't move again as the foot is pinned. */
.foot:not(.pinned) :global(#submit-form) { scroll-margin-bottom: var(--foot-room); }

/* This marks how far down the window has to reach, for the foot to fit below the first row. */
.room-for-foot { position: relative; top: var(--foot-room); }

/* An answer that gets the focus is scrolled clear of the foot. */
:global(.application .choice input) { scroll-margin-bottom: var(--foot-room); }
