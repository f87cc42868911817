.notes {
  display: grid;
  grid-template-columns: repeat(auto-fill, minmax(min(19rem, 100%), 1fr));
  gap: 1rem;
}

.note {
  display: flex;
  flex-direction: column;
  gap: 0.7rem;
}

.note > * {
  margin: 0;
}

h3 {
  display: flex;
  align-items: center;
  gap: 0.5rem;
  margin-bottom: 0.25rem;
  font-size: 0.85rem;
}

.note .byline {
  margin-top: auto;
}

.byline {
  color: var(--muted-foreground);
  font-size: 0.78rem;
}

.byline b {
  color: var(--water);
}

.more {
  align-self: center;
  justify-self: center;
}
