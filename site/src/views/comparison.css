/* The columns share the width whatever is in them, so a phone never has to slide. */
table {
  width: 100%;
  table-layout: fixed;
}

th,
td {
  height: auto;
  padding: 0.4rem;
  vertical-align: top;
  white-space: normal;
  overflow-wrap: anywhere;
}

thead th:first-child {
  width: 28%;
}

.differs {
  background: color-mix(in srgb, var(--caution) 10%, transparent);
  font-weight: 600;
}

.note {
  margin: 0;
  font-style: italic;
  font-weight: 400;
  white-space: pre-line;
}

/* A phone has no room for a rapid's name beside the two versions, so it goes above them. */
@media (width < 40rem) {
  tr {
    display: grid;
    grid-template-columns: repeat(2, minmax(0, 1fr));
  }

  thead th:first-child,
  tbody th {
    grid-column: 1 / -1;
    padding-bottom: 0;
    border: 0;
    color: var(--muted-foreground);
  }

  td {
    padding-top: 0.1rem;
  }
}
