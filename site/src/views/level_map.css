.scroller {
  overflow-x: auto;
}

/* Every band has the same height, which lets the gauge be laid over the rows. */
.map {
  --level-width: 7rem;
  --row-height: 2.75rem;

  display: grid;
  min-width: calc(var(--level-width) + var(--rapids) * 2.4rem);
  border: 0;
  font-variant-numeric: tabular-nums;
}

.map :is(thead, tbody, tfoot) {
  display: block;
}

.map tfoot {
  margin-top: 0.5rem;
  padding-top: 0.5rem;
  border-top: 1px solid var(--border);
  background: none;
}

.map tr {
  display: grid;
  grid-template-columns: var(--level-width) repeat(var(--rapids), minmax(0, 1fr));
  border: 0;
  background: none;
}

.map :is(th, td) {
  padding: 0;
  border: 0;
  white-space: normal;
}

.map thead th {
  display: flex;
  flex-direction: column;
  align-items: center;
  justify-content: end;
  gap: 0.2rem;
  height: auto;
  padding: 0 0.1rem 0.4rem;
  color: var(--foreground);
  font-size: 0.75rem;
  line-height: 1.15;
  text-align: center;
  overflow-wrap: anywhere;
}

.map .level,
.map thead .level {
  display: flex;
  flex-direction: column;
  align-items: start;
  color: var(--foreground);
  font-size: 0.8rem;
  line-height: 1.15;
  text-align: start;
}

.map :is(tbody, tfoot) .level {
  justify-content: center;
  height: var(--row-height);
}

.level small {
  color: var(--muted-foreground);
  font-weight: 400;
}

.map td {
  display: flex;
  align-items: center;
  justify-content: center;
  height: calc(var(--row-height) - 3px);
  margin: 1.5px;
  border-radius: 5px;
  font-size: 0.8rem;
}

.map td[colspan] {
  grid-column: 2 / -1;
}

.map td b {
  font-size: 1.15em;
}

.map td small {
  color: inherit;
  line-height: 1;
  text-align: center;
}

.legend {
  display: flex;
  flex-wrap: wrap;
  gap: 0.25rem 1rem;
  padding: 0;
  color: var(--muted-foreground);
  font-size: 0.75rem;
  list-style: none;
}

.legend li {
  display: flex;
  align-items: center;
  gap: 0.35rem;
  margin: 0;
}

.clusters {
  display: grid;
  grid-template-columns: repeat(auto-fill, minmax(12.5rem, 1fr));
  gap: 0.5rem;
  padding: 0;
  list-style: none;
}

.clusters li {
  margin: 0;
  padding: 0.5rem 0.75rem;
  border-radius: var(--radius);
  background: var(--muted);
}

.clusters small {
  display: block;
  color: var(--muted-foreground);
}

@media (width < 40rem) {
  .map {
    --level-width: 5.25rem;

    min-width: calc(var(--level-width) + var(--rapids) * 1.95rem);
  }

  .map thead .name {
    max-height: 5.5rem;
    writing-mode: vertical-rl;
    rotate: 180deg;
    text-align: start;
  }

  .map td {
    margin-inline: 1px;
    font-size: 0.62rem;
  }

  .map .level {
    font-size: 0.68rem;
  }
}
