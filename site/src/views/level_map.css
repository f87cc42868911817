.scroller {
  container-type: inline-size;
  padding: 0 2px 0.9rem 0;
  overflow: auto hidden;
}

/* Every band has the same height, which lets the gauge be laid over the rows. */
.frame {
  --staff-width: 3.25rem;
  --level-width: 9rem;
  --row-height: 2.6rem;
  --least-column: 3.2rem;

  position: relative;
  display: grid;
  min-width: min-content;
}

.long-labels {
  --level-width: 10.5rem;
}

/* This is as wide as the part of the map that doesn't fit, so its words show only if some doesn't.
   A script could measure that too, but then every test of Today would need Chromium. */
.overhang {
  container: overhang / inline-size;
  width: calc(100% - 100cqw);
}

/* With no width of its own, it has room to stay in view for the whole slide. */
.overhang p {
  position: sticky;
  left: 0;
  display: none;
  width: 0;
  margin: 0 0 0.6rem;
}

.overhang span {
  display: block;
  width: max-content;
  max-width: calc(100vw - 6rem);
  color: var(--water);
  font-size: 0.875rem;
  font-weight: 600;
}

/* The first few pixels to be cut off are only the last square's margin. */
@container overhang (width > 3px) {
  .overhang p {
    display: block;
  }
}

/* A column is as wide as its longest word, so the rows share their columns. */
.map {
  display: grid;
  grid-area: 2 / 1;
  grid-template-columns: var(--level-width) repeat(var(--rapids), minmax(min-content, 1fr));
  margin: 0;
  overflow: visible;
  border: 0;
  font-variant-numeric: tabular-nums;
}

.map :is(thead, tbody, tr) {
  display: grid;
  grid-column: 1 / -1;
  grid-template-columns: subgrid;
}

.map .similar {
  height: calc(var(--row-height) + 0.4rem);
  margin-bottom: 0.5rem;
  border-bottom: 1px solid var(--border);
}

.map tr {
  border: 0;
  background: none;
}

.map :is(th, td) {
  padding: 0;
  border: 0;
  white-space: normal;
}

.map th:first-child {
  position: sticky;
  left: 0;
  z-index: 1;
  background: var(--card);
}

.map thead th {
  display: flex;
  flex-direction: column;
  align-items: center;
  justify-content: end;
  gap: 0.2rem;
  min-width: var(--least-column);
  height: auto;
  padding: 0 0.2rem 0.4rem;
  color: var(--foreground);
  font-size: 0.75rem;
  line-height: 1.15;
  text-align: center;
  overflow-wrap: normal;
}

.map .name {
  color: inherit;
  text-decoration-color: var(--border);
  scroll-margin-left: var(--level-width);
}

.map .level {
  display: flex;
  flex-direction: column;
  justify-content: center;
  height: var(--row-height);
  color: var(--foreground);
  font-size: 0.78rem;
  line-height: 1.1;
  text-align: start;
}

.map .bands .level {
  padding-left: var(--staff-width);
}

.map :is(.here, .similar) .level {
  color: var(--water);
  font-weight: 700;
}

.map .here td {
  outline: 2px solid var(--water);
  outline-offset: -1px;
}

.level small {
  color: var(--muted-foreground);
  font-weight: 400;
}

.map td {
  display: flex;
  align-items: center;
  justify-content: center;
  height: calc(var(--row-height) - 3px);
  margin: 1.5px;
  border-radius: 5px;
  font-size: 0.8rem;
}

.map td[colspan] {
  grid-column: 2 / -1;
}

/* These words are in the middle of their row, or as near to that as keeps them in view. */
.map td[colspan] > span {
  position: sticky;
  right: 0.5rem;
  left: calc(var(--level-width) + 0.5rem);
  max-width: calc(100cqw - var(--level-width) - 1rem);
}

.map td b {
  font-size: 1.15em;
}

.map td small {
  color: inherit;
  line-height: 1;
  text-align: center;
}

.legend {
  display: flex;
  flex-wrap: wrap;
  gap: 0.25rem 1rem;
  padding: 0;
  color: var(--muted-foreground);
  font-size: 0.75rem;
  list-style: none;
}

.legend li {
  display: flex;
  align-items: center;
  gap: 0.35rem;
  margin: 0;
}

.clusters {
  display: grid;
  grid-template-columns: repeat(auto-fill, minmax(10.5rem, 1fr));
  gap: 0.5rem;
  padding: 0;
  list-style: none;
}

.clusters li {
  margin: 0;
  padding: 0.6rem 0.8rem;
  font-size: 0.875rem;
}

.clusters small {
  display: block;
  color: var(--muted-foreground);
}

@media (width < 40rem) {
  .frame {
    --staff-width: 2.5rem;
    --level-width: 5.4rem;
    --least-column: 1.8rem;
  }

  .long-labels {
    --level-width: 8.25rem;
  }

  .map small {
    font-size: 0.65rem;
  }

  .map thead th {
    padding-inline: 0.1rem;
  }

  .map thead .name {
    min-height: min-content;
    max-height: 5.5rem;
    writing-mode: vertical-rl;
    rotate: 180deg;
    text-align: start;
  }

  .map td {
    margin-inline: 1px;
    font-size: 0.7rem;
    line-height: 1.1;
    text-align: center;
  }

  .map td b {
    display: block;
  }

  .map .level {
    font-size: 0.68rem;
  }
}
