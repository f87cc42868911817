.fields {
  display: grid;
  grid-template-columns: repeat(auto-fit, minmax(8.5rem, 1fr));
  gap: 0.75rem;
  align-items: end;
}

.fields :is(input, select) {
  width: 100%;
  min-width: 0;
}

.rapid {
  display: grid;
  flex: 1;
  grid-template-columns: minmax(0, 1fr) auto auto;
  gap: 0.4rem;
}
