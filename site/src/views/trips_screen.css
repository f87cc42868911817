.passages,
.buttons {
  display: inline-flex;
  align-items: center;
  gap: 2px;
}

.passages .swatch {
  width: 0.6rem;
}

.count {
  margin-left: 0.4rem;
}
