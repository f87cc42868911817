.briefing {
  display: grid;
  grid-template-columns: minmax(0, 1fr) 23rem;
  gap: 1rem;
  align-items: start;
}

.briefing > .stack {
  gap: 1rem;
}

.what-if {
  position: fixed;
  bottom: 1.25rem;
  left: 50%;
  z-index: 5;
  display: flex;
  flex-wrap: wrap;
  align-items: center;
  justify-content: center;
  gap: 0.5rem;
  width: max-content;
  max-width: calc(100vw - 1.5rem);
  padding: 0.6rem 0.9rem;
  border: 1px solid #ffffff30;
  border-radius: calc(var(--radius) * 2);
  background: #10343c;
  box-shadow: 0 6px 24px #0005;
  color: #fff;
  translate: -50%;
}

@media (width < 48rem) {
  .what-if {
    bottom: 4.5rem;
  }

  .what-if b {
    width: 100%;
    text-align: center;
  }
}

@media (width < 62rem) {
  .briefing {
    grid-template-columns: minmax(0, 1fr);
  }
}
