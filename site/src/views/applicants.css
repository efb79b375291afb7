.applicants {
  display: grid;
  grid-template-columns: repeat(4, minmax(0, 1fr));
  gap: 0.6rem;
  overflow: visible;
  border: 0;
  box-shadow: none;
}

.applicants :global([role="tab"]) {
  position: relative;
  display: flex;
  align-items: center;
  justify-content: start;
  gap: 0.6rem;
  height: auto;
  margin: 0;
  padding: 0.35rem 0.6rem;
  border: 1px solid #ffffff2e;
  border-radius: 4px;
  color: var(--paper);
  background: #00000030;
  text-align: start;
  white-space: normal;
}

.applicants :global([role="tab"]:hover) { border-color: var(--brass); }
.applicants :global([role="tab"]:focus-visible) { outline: 2px solid var(--brass); outline-offset: 2px; }
.applicants :global([aria-selected="true"]) { color: var(--ink); background: var(--paper); box-shadow: 0 3px 10px #0005; }

.portrait { flex: none; width: 2.8rem; height: 2.8rem; overflow: hidden; border-radius: 50%; background: #d5ecef; }
.portrait :global(svg) { display: block; width: 100%; height: 100%; translate: 0 4%; }
.who { display: grid; line-height: 1.2; }
.who strong { font-size: 1.05rem; }
.who small { color: inherit; font-size: 0.85rem; font-weight: 400; opacity: 0.85; }

.granted {
  position: absolute;
  top: -0.45rem;
  right: -0.2rem;
  padding: 0.15rem 0.5rem;
  border: 2px solid;
  border-radius: 1rem;
  color: var(--green-ink);
  background: #cdeccb;
  font: 700 0.7rem Helvetica, Arial, sans-serif;
  text-transform: uppercase;
  rotate: 6deg;
}
