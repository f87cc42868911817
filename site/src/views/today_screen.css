.briefing {
  display: grid;
  grid-template-columns: minmax(0, 1fr) 23rem;
  gap: 1rem;
  align-items: start;
}

@media (width < 62rem) {
  .briefing {
    grid-template-columns: minmax(0, 1fr);
  }
}
