.summary { display: flex; flex: 1 1 38rem; flex-wrap: wrap; gap: 0.75rem 3rem; margin: 0 }

/* A long sentence about a limit wraps in place, and doesn't push the allowance onto another row. */
.summary > :last-child { flex: 1 1 10rem }

dt, dd {
  margin: 0;
  color: var(--muted-foreground);
  font-size: 0.8125rem;
  font-weight: normal;
  overflow-wrap: anywhere;
}

.figure {
  color: var(--foreground);
  font-size: 1.625rem;
  font-weight: 650;
  line-height: 1.25;
  letter-spacing: -0.02em;
}

.stale { color: var(--stale-text) }
.danger { color: var(--missed) }
