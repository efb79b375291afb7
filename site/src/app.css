.page {
  max-width: 90rem;
  margin-inline: auto;
  padding: 0 clamp(0.5rem, 1.5vw, 1.5rem) 1.5rem;
  overflow-x: clip;
  color: var(--ink);
  background: none;
}

main { display: grid; grid-template-columns: minmax(0, 1fr); gap: 0.8rem; }

.won {
  display: flex;
  flex-wrap: wrap;
  align-items: center;
  justify-content: space-between;
  gap: 0.5rem;
  max-width: none;
  margin: 0;
  padding-block: 0.5rem;
  background: #cdeccb;
}

main.debrief { grid-template-columns: 26.5rem minmax(0, 1fr); grid-template-rows: auto 1fr; align-items: start; gap: 1rem; }
.debrief .form-panel { grid-area: 1 / 1 / span 2; }

.onward { display: flex; flex-wrap: wrap; align-items: center; gap: 0.4rem; margin-top: 1rem; }
.onward span { flex-basis: 100%; font-style: italic; }
.onward button { flex: auto; }

.papers {
  display: grid;
  grid-template-columns: minmax(26.5rem, 27fr) minmax(28rem, 31fr) minmax(19rem, 24fr);
  gap: 1rem;
}

.form-panel { margin: 0; padding: 0; }
