.passages,
.buttons {
  display: inline-flex;
  align-items: center;
  gap: 2px;
}

.passages .swatch {
  width: 0.6rem;
}

.count {
  margin-left: 0.4rem;
}

/* The table pulls a badge to the left, which would put this one over its date. */
.badge {
  margin-left: 0.25rem;
}

.aboard {
  display: block;
}
