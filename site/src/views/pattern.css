.alternatives { white-space: nowrap; }
.alternatives :global(.pictogram) { display: inline; width: 1.25em; height: 1.25em; margin-right: 0.15em; vertical-align: -0.25em; }
em { color: var(--faded-ink); }
