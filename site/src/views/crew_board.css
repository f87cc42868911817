.people {
  display: grid;
  gap: 0.7rem;
  padding: 0;
  list-style: none;
}

.people:empty {
  display: none;
}

.people li {
  display: flex;
  align-items: center;
  gap: 0.7rem;
  margin: 0;
}

.who {
  display: grid;
  flex: 1;
  min-width: 0;
  line-height: 1.3;
  overflow-wrap: anywhere;
}

.who small,
.newcomers {
  color: var(--muted-foreground);
  font-size: 0.8rem;
}

.who .caution {
  color: var(--caution);
}

.badge {
  max-width: 45%;
  white-space: normal;
}
