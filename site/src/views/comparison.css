/* The columns share the width whatever is in them, so a phone never has to slide. */
table {
  width: 100%;
  table-layout: fixed;
}

th,
td {
  height: auto;
  padding: 0.4rem;
  vertical-align: top;
  white-space: normal;
  overflow-wrap: anywhere;
}

thead th:first-child {
  width: 28%;
}

.differs {
  background: color-mix(in srgb, var(--caution) 10%, transparent);
  font-weight: 600;
}

.note {
  margin: 0;
  font-style: italic;
  font-weight: 400;
  white-space: pre-line;
}
