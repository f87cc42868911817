.banner {
  position: relative;
  isolation: isolate;
  display: grid;
  gap: 0.9rem;
  padding: 1.25rem 1.5rem;
  overflow: hidden;
  border-radius: calc(var(--radius) * 2);
  background: #10343c;
  color: #fff;
}

hgroup p {
  color: #c3dde0;
  font-size: 0.8rem;
}

h1 {
  font-size: clamp(1.6rem, 4vw, 2.2rem);
  line-height: 1.1;
}

.readout {
  display: flex;
  align-items: end;
  gap: 0.75rem 1.25rem;
}

.reading {
  display: flex;
  flex: none;
  flex-direction: column;
  align-items: start;
  gap: 0.2rem;
  color: #c3dde0;
  font-size: 0.8rem;
}

.reading span {
  display: flex;
  align-items: baseline;
  gap: 0.4rem;
  color: #fff;
  font-size: 1.1rem;
}

.reading input {
  width: 9rem;
  height: 3rem;
  border-color: #ffffff70;
  background: #ffffff1c;
  color: #fff;
  font-size: 1.75rem;
  font-weight: 700;
}

/* Its height is fixed, so that the gauge below doesn't move while it's being dragged. */
.summary {
  max-width: 22rem;
  height: 3.6rem;
  align-content: end;
  color: #d9ebed;
  font-size: 0.875rem;
  line-height: 1.3;
}

.summary b {
  display: block;
  color: #fff;
  font-size: 1.1rem;
}

@media (width < 40rem) {
  .banner {
    padding: 1rem;
  }

  .readout {
    flex-direction: column;
    align-items: start;
  }

  .summary {
    align-content: start;
  }
}
