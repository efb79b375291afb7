del, ins { background: none; white-space: nowrap; }
del { color: inherit; text-decoration: line-through var(--red-ink); }
ins { color: var(--red-ink); font-weight: 700; text-decoration: none; }
