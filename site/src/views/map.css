.map { background: var(--manila); }
.findings { min-height: 2.6em; margin-bottom: 0.5rem; font-size: 0.92rem; line-height: 1.3; }
.findings p { margin: 0; }
.agreement { color: #8f231c; font-weight: 700; }
.agreement.complete { color: #17552f; }
.cards { display: grid; grid-template-columns: minmax(0, 1fr); gap: 0.35rem; }

.cards > :global(li) {
  gap: 0.1rem;
  padding: 0 0 0 0.1rem;
  border: 0;
  border-radius: 2px;
  background: var(--bright-paper);
  box-shadow: 0 1px 2px #0004;
}

@media (forced-colors: active) {
  .cards > :global(li > button), .cards > :global(li > button *) { color: ButtonText; }
}
