.celebration { width: 60rem; max-width: calc(100vw - 1rem); padding: 1.5rem; text-align: center; }
.celebration h2 { font-size: 2rem; }
.celebration h2:focus { outline: none; }
.celebration > p { max-width: none; margin: 0; font-style: italic; }
.celebration footer { display: flex; flex-wrap: wrap; justify-content: center; gap: 0.5rem; }

.permits { display: flex; flex-wrap: wrap; justify-content: center; gap: 1.1rem; margin: 1rem 0; padding: 0; list-style: none; }

.permit {
  position: relative;
  flex: 1 1 14rem;
  max-width: 22rem;
  margin: 0;
  padding: 0.2rem 0.6rem 0.4rem;
  border: 4px double var(--green-ink);
  background: var(--bright-paper);
  box-shadow: 0 2px 6px #0004;
  text-align: center;
  rotate: -1.2deg;
}

.permit:nth-child(2) { rotate: 1deg; }
.permit p { margin: 0.3rem 0 0; font-size: 0.95rem; }
.seal { position: absolute; top: -0.7rem; left: -0.7rem; width: 2.3rem; }
