/* Only the lines scroll, so the heading and Close stay in sight. */
.pending[open] { display: flex; flex-direction: column; }
h2 { padding-bottom: 0.5rem; }
h2:focus { outline: none; }
ul { margin-bottom: 0; padding: 0; overflow-y: auto; list-style: none; }
li { display: flex; align-items: center; gap: 0.5rem; margin: 0; padding: 0.25rem; border-bottom: 1px solid var(--ruling); }

.resume {
  flex: 1;
  justify-content: start;
  height: auto;
  padding: 0.3rem;
  color: var(--blue-ink);
  background: none;
  line-height: 1.2;
  text-align: start;
  white-space: normal;
}

.resume:hover { background: #2a4f9414; }
.discard { flex: none; padding-inline: 0.5rem; border: 1.5px solid; color: var(--red-ink); background: var(--bright-paper); }
[role=alert] { color: var(--red-ink); }
