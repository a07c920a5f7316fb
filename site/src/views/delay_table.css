.delay { display: inline-grid; line-height: 1.25; white-space: nowrap }
.delay small { color: var(--muted-foreground); font-size: 0.6875rem }
.at-risk { color: var(--late); font-weight: 600; white-space: nowrap }

.range {
  position: relative;
  display: block;
  min-width: 9rem;
  height: 10px;
  border-radius: 3px;
  background: var(--grid);
}

.range span {
  position: absolute;
  inset-block: 0;
  min-width: 2px;
  border-radius: inherit;
  background: linear-gradient(to right, var(--fresh), var(--stale));
}
