@import "stet/look";

@palette { color: #0d6b75 }

:root {
  --font-heading: "Iowan Old Style", "Palatino Linotype", Palatino, Charter, Georgia, serif;
  --background: light-dark(#f6f3ec, #0e1719);
  --card: light-dark(#fffefb, #162225);
  --muted: light-dark(#f0ece2, #1f2e32);
  --secondary: light-dark(#ede9de, #223236);
  --border: light-dark(#e2ddd1, #283a3e);
  --water: light-dark(#0f7f9c, #5cc4de);
  --caution: light-dark(#9a4a00, #f5b26b);
  --hatch: light-dark(#e2ddd1, #26363a);
}

:root:has(:modal) {
  overflow: hidden;
}

main.flow {
  --gap: 1rem;

  padding-top: 1rem;
}

main.flow > section:not(.card) {
  gap: 0.75rem;
  margin-top: 1.75rem;
  padding-top: 0;
  border: 0;
}

main h2 {
  font-family: var(--font-heading);
  font-size: 1.25rem;
}

.grade {
  padding: 0 0.35em;
  border: 1px solid var(--border);
  border-radius: 4px;
  color: var(--muted-foreground);
  font-family: var(--font-heading);
  font-size: 0.7rem;
  font-weight: 600;
  line-height: 1.4;
}

.swatch {
  display: inline-block;
  flex: none;
  width: 0.9rem;
  height: 0.9rem;
  border-radius: 3px;
}

/* Unknown water is hatched wherever it appears, so that it can't be taken for calm water. */
.heat-unknown {
  background: repeating-linear-gradient(135deg, var(--hatch) 0 2px, transparent 2px 7px);
  box-shadow: inset 0 0 0 1px var(--hatch);
  color: var(--muted-foreground);
}

.heat-unrun {
  background: light-dark(#e6e3dc, #2c383b);
  color: light-dark(#55524b, #b5c0c2);
}

.heat-calm {
  background: light-dark(#d9ece8, #173b3b);
  color: light-dark(#28595a, #9fd0cb);
}

.heat-rare {
  background: light-dark(#edf0d8, #2e3f2d);
  color: light-dark(#4c5326, #cdd9ab);
}

.heat-uneasy {
  background: light-dark(#fbdf94, #65551c);
  color: light-dark(#5f4608, #f7e3a5);
}

.heat-rough {
  background: light-dark(#f5a55f, #a5531b);
  color: light-dark(#431c00, #fff);
}

.heat-severe {
  background: light-dark(#bd3526, #c53a2b);
  color: #fff;
}

blockquote {
  margin: 0;
  padding: 0;
  border: 0;
  color: var(--foreground);
  font-family: var(--font-heading);
  font-size: 1.05rem;
  line-height: 1.4;
  white-space: pre-line;
  overflow-wrap: anywhere;
}

.tag {
  display: inline-flex;
  align-items: center;
  gap: 0.3rem;
  color: var(--muted-foreground);
  font-size: 0.78rem;
  font-weight: 400;
  white-space: nowrap;
}

[class*="outcome-"] {
  background: var(--outcome);
}

.outcome-clean { --outcome: light-dark(#5aa9a0, #3f948c); }
.outcome-scrappy { --outcome: light-dark(#b9d6b0, #8fb585); }
.outcome-swim { --outcome: #f2b13c; }
.outcome-pin { --outcome: #e8772e; }
.outcome-flip { --outcome: light-dark(#bd3526, #dc4636); }
.outcome-portaged { --outcome: light-dark(#8d8a99, #85839a); }
.outcome-skipped { --outcome: light-dark(#d8d4ca, #3a474a); }

dialog.wide-form {
  width: 46rem;
  max-width: calc(100vw - 1rem);
}

.form-end {
  align-items: center;
}

.form-end p {
  flex: 1 1 10rem;
}

/* A preview may have hundreds of questions, so its buttons stay in view. */
dialog:has(.question) {
  padding-bottom: 0;
  scroll-padding-bottom: 6rem;
}

dialog:has(.question) .form-end {
  position: sticky;
  bottom: 0;
  padding-bottom: 1rem;
  background: var(--popover);
}

/* The message about the last file would otherwise cover this one's buttons. */
dialog:has(.groups) .toasts {
  --toasts-inset: 1rem 1rem auto auto;
}
