.example {
  display: flex;
  align-items: center;
  justify-content: space-between;
  gap: 0.75rem;
  color: var(--muted-foreground);
  font-size: 0.8rem;
}

.example b {
  color: var(--foreground);
}

.example button {
  flex: none;
}

.misdated {
  max-width: none;
}
