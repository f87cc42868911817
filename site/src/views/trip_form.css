.particulars {
  display: grid;
  grid-template-columns: 1.5fr 1fr 1.1fr 1fr;
  gap: 0.75rem;
}

.particulars :is(select, input) {
  width: 100%;
  min-width: 0;
}

.help {
  grid-column: 1 / -1;
  text-align: end;
}

.guide {
  display: grid;
  grid-template-columns: minmax(0, 1fr) auto;
  gap: 0.25rem;
  align-items: end;
}

.lines {
  display: grid;
  gap: 0.4rem;
}

.line {
  display: grid;
  grid-template-columns: 9.5rem minmax(0, 1fr) auto;
  gap: 0.3rem 0.5rem;
  align-items: center;
}

.rapid {
  font-weight: 600;
  overflow-wrap: anywhere;
}

.choices {
  display: grid;
  grid-template-columns: repeat(7, auto);
  gap: 3px;
}

.choice {
  position: relative;
  display: block;
  padding: 0.45rem 0.15rem;
  border-radius: 6px;
  background: var(--muted);
  color: var(--muted-foreground);
  font-size: 0.78rem;
  text-align: center;
  cursor: pointer;
}

.choice:has(:checked) {
  background: color-mix(in srgb, var(--outcome) 40%, transparent);
  box-shadow: inset 0 0 0 2px color-mix(in srgb, var(--outcome) 80%, var(--foreground));
  color: var(--foreground);
}

.choice:has(:focus-visible) {
  outline: 2px solid var(--water);
}

.choice input {
  position: absolute;
  inset: 0;
  width: 100%;
  height: 100%;
  margin: 0;
  opacity: 0;
  cursor: inherit;
}

.remark {
  grid-column: 2;
  margin-bottom: 0.3rem;
}

@media (width < 40rem) {
  .particulars {
    grid-template-columns: minmax(0, 1.4fr) minmax(0, 1fr);
  }

  .line {
    grid-template-columns: minmax(0, 1fr) auto;
    gap: 0.15rem;
  }

  .choices,
  .remark {
    grid-column: 1 / -1;
  }

  .choices {
    grid-row: 2;
  }

  .choice {
    padding-block: 0.7rem;
    font-size: 0.68rem;
  }
}
