/* A field's answers stay on one line, if they fit on one. */
.alternatives { display: inline-block; }
.alternative { white-space: nowrap; }
.alternatives :global(.pictogram) { display: inline; width: 1.25em; height: 1.25em; margin-right: 0.15em; vertical-align: -0.25em; }
em { color: var(--faded-ink); }
