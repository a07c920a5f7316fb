.summary { display: flex; flex-wrap: wrap; gap: 0.75rem 3rem; margin: 0 }

dt, dd {
  margin: 0;
  color: var(--muted-foreground);
  font-size: 0.8125rem;
  font-weight: normal;
  overflow-wrap: anywhere;
}

.figure {
  color: var(--foreground);
  font-size: 1.625rem;
  font-weight: 650;
  line-height: 1.25;
  letter-spacing: -0.02em;
}

.stale { color: var(--stale-text) }
.danger { color: var(--missed) }
