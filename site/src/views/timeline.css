.timeline {
  container-type: inline-size;
  --names-width: clamp(9rem, var(--names-wanted), 42cqw);
  --figures-width: 6.75rem;
  padding: 0;
  min-width: 0;
  overflow: clip;
}

.scrolling { max-height: max(24rem, 100dvh - 17rem); overflow-y: auto; scroll-padding: 10rem 0 7rem }
.top { position: sticky; top: 0; z-index: 1; background: var(--card) }

.release {
  display: flex;
  flex-wrap: wrap;
  align-items: center;
  gap: 0.5rem 1rem;
  padding: 0.75rem 1rem;
  border-bottom: 1px solid var(--border);
}

.release .time { display: flex; align-items: center; gap: 0.5rem; white-space: nowrap }
.release .time input { width: 4.25rem; text-align: center; font-variant-numeric: tabular-nums }
.release [type="range"] { flex: 1 1 8rem; width: auto }

.chart { position: relative }
.chart :global([role="tree"]) { border: 0; border-radius: 0; padding: 0; background: none }

.chart :global([role="treeitem"]) {
  position: relative;
  height: 2.375rem;
  overflow: clip;
  border-radius: 0;
}

.ruler {
  position: relative;
  display: flex;
  justify-content: space-between;
  padding: 1.125rem 1rem 0.25rem;
  color: var(--muted-foreground);
  font-size: 0.75rem;
}

.ticks {
  position: absolute;
  inset: 0 var(--figures-width) 0 var(--names-width);
  pointer-events: none;
}

.gridline { position: absolute; inset-block: 0; border-left: 1px solid var(--grid) }
.gridline.midnight { border-left: 1px dashed var(--muted-foreground) }
.tick { position: absolute; top: 1.125rem; bottom: 0; width: 1px }
.tick span { position: absolute; translate: -50%; font-variant-numeric: tabular-nums }

.new-day {
  position: absolute;
  top: 0.1875rem;
  translate: -50%;
  color: var(--foreground);
  font-size: 0.6875rem;
  font-weight: 600;
  white-space: nowrap;
}

.host {
  display: inline-flex;
  align-items: center;
  gap: 0.375rem;
  max-width: max(2.5rem, var(--names-width) - 2rem - var(--depth) * 1rem);
}

.name { overflow: hidden; text-overflow: ellipsis; white-space: nowrap }
.mark { display: flex; font-size: 0.8em }
.mark:not(.danger) { color: var(--muted-foreground) }
.mark.at-risk { align-items: center; gap: 0.125rem; color: var(--late); white-space: nowrap }
.at-risk small { color: inherit; font-size: inherit; font-weight: 600 }
.figures small { color: var(--muted-foreground); font-size: 0.6875rem }

.figures {
  display: grid;
  text-align: end;
  line-height: 1.2;
  position: absolute;
  right: 1rem;
  top: 50%;
  translate: 0 -50%;
  font-size: 0.8125rem;
}

.legend {
  display: flex;
  flex-wrap: wrap;
  gap: 0.25rem 1.25rem;
  margin: 0;
  padding: 0.75rem 1rem;
  border-top: 1px solid var(--border);
  list-style: none;
  color: var(--muted-foreground);
  font-size: 0.75rem;
}

.legend li { display: flex; align-items: center; gap: 0.375rem; margin: 0 }
.legend .hint { flex-basis: 100% }
.legend i { width: 1rem; height: 3px }
.key-wait { background: var(--stale) }
.key-miss { background: var(--missed) }
.legend :is(.key-carry, .key-copy, .key-late) { height: 10px; border-radius: 3px }
.key-carry { background: var(--fresh) }
.key-copy { background: var(--idle) }
.key-late { background: var(--late-stripes) }

@media (width < 42rem) {
  .timeline { --figures-width: 1.25rem }
  :not(.scrolling) > .top { position: static }
  .scrolling { scroll-padding-top: 12rem }
  .name { font-size: 0.8125rem }
  .host:has(.at-risk) { flex-wrap: wrap; row-gap: 0; line-height: 1.15 }
  .figures, .figures-title, .tick:not(:nth-child(3n + 1)) { display: none }
  .days:has(:nth-child(4)) .new-day:not(:nth-child(3n + 1)) { display: none }
}
