figure { margin: 0; padding: 0.875rem 1rem 1rem; border-top: 1px solid var(--border) }

figcaption {
  margin: 0 0 0.625rem;
  color: var(--muted-foreground);
  font-size: 0.8125rem;
  text-align: start;
}

.comparison {
  display: grid;
  grid-template-columns: fit-content(30%) 1fr auto auto auto;
  gap: 0.5rem 0.75rem;
  margin: 0;
  padding: 0;
  font-size: 0.8125rem;
}

li {
  display: grid;
  grid-column: 1 / -1;
  grid-template-columns: subgrid;
  align-items: center;
  margin: 0;
}

.mirror { overflow: hidden; text-overflow: ellipsis; white-space: nowrap }
.number { text-align: end; white-space: nowrap }
.release { color: var(--muted-foreground); font-size: 0.6875rem }
.saved { color: var(--muted-foreground) }
.faster .saved { color: var(--fresh-text) }
.slower .saved { color: var(--missed) }

.bars { display: flex; height: 12px; border-radius: 3px; overflow: hidden }
.kept { background: var(--fresh) }

.difference {
  background: repeating-linear-gradient(135deg, var(--stale) 0 2px, color-mix(in srgb, var(--stale) 25%, transparent) 2px 5px);
}

.slower .difference { background: var(--missed) }

/* On a phone, each bar has a line of its own. */
@media (width < 42rem) {
  .comparison { grid-template-columns: minmax(0, 1fr) auto auto auto; column-gap: 0.5rem }
  li { row-gap: 0.125rem }
  .bars { grid-area: 2 / 1 / auto / -1; height: 8px }
}
