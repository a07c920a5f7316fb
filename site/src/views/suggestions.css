.suggestions {
  display: grid;
  grid-template-columns: minmax(0, 5fr) minmax(0, 6fr);
  align-items: start;
  gap: 1.25rem;
}

.overview { position: relative; padding: 0 }
[inert] { opacity: 0.4 }

.settings {
  display: flex;
  flex-wrap: wrap;
  align-items: center;
  justify-content: space-between;
  gap: 0.5rem 1rem;
  padding: 0.75rem 1rem;
  border-bottom: 1px solid var(--border);
}

.kept-lists { margin: 0; padding: 0.5rem; border-bottom: 1px solid var(--border) }
.kept-lists button { height: auto; white-space: normal; text-align: start }

.searching { display: flex; align-items: center; gap: 0.5rem; margin: 0; padding: 1rem }

.verdict { display: grid; gap: 0.75rem; padding: 1rem }
.verdict > * { margin: 0 }

header {
  display: flex;
  flex-wrap: wrap;
  align-items: center;
  justify-content: space-between;
  gap: 0.5rem;
}

h2 { margin: 0; font-size: 1.125rem }
dl { display: flex; flex-wrap: wrap; gap: 0.5rem 2.5rem }
dt, dd { margin: 0; color: var(--muted-foreground); font-weight: normal }
dt, .note { font-size: 0.8125rem }
dd strong { color: var(--foreground); font-size: 1.25rem; white-space: nowrap }
dd .better { color: var(--fresh-text) }

@media (width < 60rem) {
  .suggestions { grid-template-columns: minmax(0, 1fr) }
}

@media (width < 24rem) {
  .segmented button { padding-inline: 0.375rem; font-size: 0.8125rem }
}
