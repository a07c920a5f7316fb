.inspector { padding: 0; min-width: 0; overflow-wrap: anywhere }
header, section { display: block; margin: 0; padding: 0.875rem 1rem }
section { font-size: 0.8125rem; border-top: 1px solid var(--border) }
h2 { margin: 0; font-size: 1.125rem }
h3 { margin-bottom: 0.625rem; font-size: 0.875rem }
.about { margin: 0.25rem 0 0; font-size: 0.8125rem }
.lateness { display: grid; gap: 0.25rem }
.lateness p { margin: 0 }
.at-risk strong { color: var(--late) }

.cases { display: grid; grid-template-columns: 1fr 1fr; gap: 0.5rem; margin-bottom: 0.875rem }

.case {
  display: grid;
  justify-content: start;
  gap: 0;
  padding: 0.375rem 0.625rem;
  border: 1px solid var(--border);
  border-radius: var(--radius);
  line-height: 1.35;
  text-align: start;
}

.case strong { font-size: 1.125rem; white-space: nowrap }
.case small { color: var(--muted-foreground) }

/* The worst on time matters less, so it gets one line under the other two. */
.case:nth-child(3) {
  grid-column: 1 / -1;
  display: flex;
  flex-wrap: wrap;
  align-items: baseline;
  gap: 0 0.5rem;
}

.case:nth-child(3) strong { font-size: 0.875rem }

.case[aria-pressed="true"] {
  border-color: var(--fresh);
  background: color-mix(in srgb, var(--fresh) 9%, transparent);
}

.pace { margin: -0.625rem 0 0.75rem }
.journey { margin: 0; padding: 0; list-style: none; font-size: 0.8125rem }

.journey li {
  position: relative;
  display: grid;
  margin: 0 0 0 4px;
  padding: 0 0 0.625rem 0.875rem;
  border-left: 2px solid var(--branch);
}

.journey li:last-child { padding-bottom: 0; border-color: transparent }

.journey li::before {
  content: "";
  position: absolute;
  top: 0;
  left: -6px;
  width: 10px;
  height: 10px;
  border-radius: 50%;
  background: var(--fresh);
}

.journey .missed::before { background: var(--missed) }
.journey strong { margin-top: -0.3em }
.journey small { color: var(--muted-foreground); font-size: inherit }

.actions { display: flex; flex-wrap: wrap; gap: 0.375rem; margin-top: 0.625rem }
.actions .danger { margin-inline-start: auto }

/* Beside a long tree, it stays in sight. */
@media (width >= 68rem) {
  .inspector { position: sticky; top: 0.5rem; max-height: calc(100dvh - 1rem); overflow-y: auto }
}
