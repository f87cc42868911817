.tools {
  flex-wrap: nowrap;
}

.tools select {
  max-width: min(14rem, 42vw);
  text-overflow: ellipsis;
}

.brand {
  white-space: nowrap;
}

/* On a tablet the sections are still in the top bar, which has no room for their icons. */
@media (48rem <= width < 64rem) {
  nav .glyph,
  .brand span {
    display: none;
  }
}
