.groups,
.names {
  overflow-wrap: anywhere;
}

.groups {
  outline: none;
}

.groups li > div {
  flex: 1;
}

.detail {
  display: flex;
  justify-content: space-between;
  gap: 1rem;
  max-width: none;
  margin: 0.3rem 0 0;
}

.detail :last-child {
  flex: none;
}

.names :is(p, ul) {
  margin: 0.3rem 0 0;
}

.question {
  display: grid;
  grid-template-columns: minmax(0, 1fr);
  gap: 0.6rem;
  padding-block: 1rem;
  border-top: 1px solid var(--border);
  overflow-wrap: anywhere;
}

.question :is(h3, p) {
  margin: 0;
}

.answers {
  display: grid;
  grid-template-columns: 1fr 1fr;
  gap: 0.5rem;
}

.answers label {
  padding: 0.7rem 0.6rem;
  border-radius: 6px;
  background: var(--muted);
  cursor: pointer;
}

.answers label:has(:checked) {
  box-shadow: inset 0 0 0 2px var(--primary);
}
