.name {
  display: inline-flex;
  align-items: center;
  gap: 0.6rem;
  font-weight: 600;
}

.caution {
  display: block;
  min-width: 7rem;
  max-width: 14rem;
  color: var(--caution);
  white-space: normal;
}

.trips {
  display: inline-block;
  min-width: 2.4rem;
  padding: 0.2rem 0.4rem;
  border-radius: 5px;
  background: var(--secondary);
  color: var(--foreground);
  font-variant-numeric: tabular-nums;
  text-align: center;
}

.lately {
  background: var(--water);
  color: var(--card);
  font-weight: 700;
}

.never {
  background: none;
  color: var(--muted-foreground);
}
