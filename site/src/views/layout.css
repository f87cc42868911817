.tools {
  flex-wrap: nowrap;
}

.tools select {
  max-width: min(14rem, 42vw);
  text-overflow: ellipsis;
}
