.application { display: flex; flex-direction: column; gap: 0; }

.attachment {
  position: relative;
  margin-bottom: 0.5rem;
  border: 1.5px solid var(--ink);
}
