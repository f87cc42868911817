.gallery {
  display: grid;
  grid-template-columns: repeat(auto-fill, minmax(min(20rem, 100%), 1fr));
  gap: 1rem;
}

.gallery section {
  justify-content: space-between;
  align-content: space-between;
}

nav.row {
  gap: 0.35rem;
}

.layers {
  display: grid;
  grid-template-columns: auto minmax(0, 1fr) auto;
  margin: 0;
  padding: 0;
  font-size: 0.78rem;
  font-variant-numeric: tabular-nums;
  list-style: none;
}

.layers li {
  display: grid;
  grid-column: 1 / -1;
  grid-template-columns: subgrid;
  align-items: center;
  gap: 0.3rem 0.6rem;
  margin: 0 -0.4rem;
  padding: 0.15rem 0.4rem;
  border-radius: 5px;
}

.today {
  background: color-mix(in srgb, var(--water) 12%, transparent);
}

.today .band {
  color: var(--water);
  font-weight: 700;
}

.captions {
  color: var(--muted-foreground);
  font-size: 0.72rem;
}

.tally,
.captions :last-child {
  text-align: end;
}

.bar {
  display: flex;
  height: 0.85rem;
  overflow: hidden;
  border-radius: 3px;
}

.portrait .layers {
  font-size: 0.9rem;
}

.portrait li {
  padding-block: 0.6rem;
}

.portrait .bar {
  height: 1.5rem;
}

.details {
  display: grid;
  grid-column: 2 / -1;
  gap: 0.6rem;
}

@media (width < 40rem) {
  .details {
    grid-column: 1 / -1;
  }
}
