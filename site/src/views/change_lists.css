header {
  display: flex;
  align-items: center;
  justify-content: space-between;
  gap: 0.5rem;
  margin: 0;
}

header button { flex: none }
h2 { font-size: 1.125rem }
h2, h3, h4, p { margin: 0 }

.cards { columns: 18rem; gap: 0.75rem; margin-top: 0.875rem }

.volunteer {
  margin-bottom: 0.75rem;
  padding: 0;
  break-inside: avoid;
  font-size: 0.8125rem;
  overflow-wrap: anywhere;
}

.volunteer > * { margin: 0; padding: 0.5rem 0.875rem }
.volunteer > * + * { border-top: 1px solid var(--border) }
.volunteer header button { margin-inline-end: -0.5rem }
h3 { font-size: 0.9375rem }
h4 { color: var(--fresh-text); font-size: 0.8125rem }

.change { display: grid; gap: 0.125rem; padding-top: 0.25rem }
.change header { flex-wrap: wrap; row-gap: 0 }
.choices { display: flex; gap: 0.5rem; margin-inline-start: auto }
.cron { display: flex; align-items: baseline; gap: 0.375rem; margin-block: 0.125rem }
.cron small { flex: none; color: var(--muted-foreground) }
