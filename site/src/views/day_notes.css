section {
  margin-top: 1rem;
  padding-top: 0;
  border: 0;
}

.notes {
  display: grid;
  grid-template-columns: repeat(auto-fill, minmax(min(19rem, 100%), 1fr));
  gap: 1rem;
}

.note {
  display: flex;
  flex-direction: column;
  gap: 0.7rem;
}

h3 {
  display: flex;
  align-items: center;
  gap: 0.5rem;
  margin-bottom: 0.25rem;
  font-size: 0.85rem;
}

.byline {
  margin-top: auto;
  color: var(--muted-foreground);
  font-size: 0.78rem;
}

.byline b {
  color: var(--water);
}

.more {
  align-self: center;
  justify-self: center;
}
