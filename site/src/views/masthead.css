.masthead {
  display: flex;
  flex-wrap: wrap;
  align-items: center;
  justify-content: space-between;
  gap: 0.1rem 1rem;
  padding: 0.5rem 0 0.6rem;
}

h1 { margin: 0; color: var(--paper); font-size: 1.7rem; }
h1 em { color: var(--brass); font-weight: 400; }
h2:focus { outline: none; }
nav { display: flex; flex-wrap: wrap; gap: 0.1rem; }
.tool { padding-inline: 0.55rem; color: var(--paper); background: none; font-size: 0.95rem; }
.tool:hover { background: #ffffff1f; }
.tool:focus-visible { outline-color: var(--brass); }
.office { color: var(--brass); font-weight: 700; }
