.remedy { margin-bottom: 0.7rem; padding-bottom: 0.7rem; border-bottom: 1px dashed var(--faded-ink); }
h3 { margin: 0; font-size: 1.05rem; }
ul { display: flex; flex-wrap: wrap; gap: 0.2rem 0.9rem; margin: 0.4rem 0 0.5rem; padding: 0; list-style: none; }
li { display: flex; align-items: center; gap: 0.25rem; margin: 0; }
button { height: auto; padding-block: 0.3rem; white-space: normal; }
