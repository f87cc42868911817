/* The map gives it --rows, --row-height and --staff-width. It stays put as the map slides. */
.staff {
  position: sticky;
  left: 0.25rem;
  z-index: 2;
  grid-area: 2 / 1;
  align-self: end;
  margin-left: 0.25rem;
  width: calc(var(--staff-width) - 1.1rem);
  height: calc(var(--rows) * var(--row-height));
  border-radius: 4px;
  background:
    linear-gradient(to top, var(--foreground) 1.5px, transparent 0) 0 100% / 70% var(--row-height)
      repeat-y,
    linear-gradient(to top, var(--muted-foreground) 1px, transparent 0) 0 100% / 30%
      calc(var(--row-height) / 5) repeat-y,
    var(--muted);
}

.water {
  position: absolute;
  inset: auto 0 0;
  border-radius: 0 0 4px 4px;
  background: color-mix(in srgb, var(--water) 45%, transparent);
}

.bracket {
  position: absolute;
  left: calc(100% + 2px);
  width: 0.45rem;
  min-height: 4px;
  border: 2px solid var(--water);
  border-left: 0;
  border-radius: 0 4px 4px 0;
}

.handle {
  position: absolute;
  left: -0.25rem;
  min-width: calc(100% + 0.5rem);
  padding: 0.2rem 0.15rem;
  border-radius: 1rem;
  background: var(--water);
  box-shadow: 0 1px 4px #0006;
  color: var(--card);
  font-size: 0.72rem;
  font-weight: 700;
  text-align: center;
  translate: 0 50%;
}

.staff:has(:focus-visible) {
  outline: 2px solid var(--water);
  outline-offset: 2px;
}

/* The real slider is unseen. It overhangs by half its thumb, so its ends are the staff's ends. */
input {
  position: absolute;
  inset: -12px 0;
  width: 100%;
  height: calc(100% + 24px);
  margin: 0;
  opacity: 0;
  cursor: ns-resize;
  writing-mode: vertical-lr;
  direction: rtl;
  appearance: none;
  touch-action: none;
}

input::-webkit-slider-thumb {
  width: 2rem;
  height: 24px;
  appearance: none;
}

input::-moz-range-thumb {
  width: 2rem;
  height: 24px;
}
