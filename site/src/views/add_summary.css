.groups,
.names {
  overflow-wrap: anywhere;
}

.groups {
  outline: none;
}

.groups li > div {
  flex: 1;
}

.detail {
  display: flex;
  justify-content: space-between;
  gap: 1rem;
  max-width: none;
  margin: 0.3rem 0 0;
}

.detail :last-child {
  flex: none;
}

.names :is(p, ul) {
  margin: 0.3rem 0 0;
}
