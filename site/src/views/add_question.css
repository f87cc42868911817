.question {
  display: grid;
  grid-template-columns: minmax(0, 1fr);
  gap: 0.6rem;
  padding-block: 1rem;
  border-top: 1px solid var(--border);
  overflow-wrap: anywhere;
}

.question :is(h3, p) {
  margin: 0;
}

.answers {
  display: grid;
  grid-template-columns: 1fr 1fr;
  gap: 0.5rem;
}

.answers label {
  padding: 0.7rem 0.6rem;
  border-radius: 6px;
  background: var(--muted);
  cursor: pointer;
}

.answers label:has(:checked) {
  box-shadow: inset 0 0 0 2px var(--primary);
}
