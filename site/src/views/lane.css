.lane {
  position: absolute;
  inset: 0 var(--figures-width) 0 var(--names-width);
  overflow: hidden;
  font-size: 0.75rem;
  line-height: 1;
  font-variant-numeric: tabular-nums;
}

.lane[data-host] { cursor: ew-resize; touch-action: pan-y; user-select: none }

.lane > span {
  pointer-events: none;
  position: absolute;
  top: 50%;
  translate: 0 -50%;
  white-space: nowrap;
}

.copy, .carry { height: 14px; min-width: 2px; border-radius: 3px }
.copy { background: var(--idle) }
.copy.later { opacity: 0.55 }
.carry { background: var(--fresh) }
.late { height: 14px; min-width: 1px; border-radius: 0 3px 3px 0; background: var(--late-stripes) }
.late.other { min-width: 0; opacity: 0.35 }
.wait { height: 3px; background: var(--stale) }
.missed .wait { background: var(--missed) }

.lane > .branch { width: 2px; translate: -1px 0; background: var(--branch) }
.lane > .whole { top: 0; bottom: 0 }
.lane > .upper { top: 0; bottom: calc(50% - 1px) }
.lane > .lower { bottom: 0 }

.lane > .published {
  width: 12px;
  height: 12px;
  translate: -50% -50%;
  border-radius: 50%;
  background: var(--fresh);
}

.arrival {
  margin-left: 5px;
  text-shadow: 0 0 3px var(--card), 0 0 3px var(--card);
  color: var(--fresh-text);
  font-weight: 600;
}

.published + .arrival { margin-left: 10px }

/* The words only show if the wait is long enough to hold them. */
.lane > .miss {
  top: 2px;
  translate: none;
  container-type: inline-size;
  color: var(--missed);
  font-size: 0.6875rem;
}

.miss span { display: block; padding-left: 6px }
@container (width < 66px) { .miss span { display: none } }

/* On a phone, the last label may run into the margin. */
@media (width < 42rem) {
  .lane { overflow: visible; clip-path: inset(0 calc(-1 * var(--figures-width)) 0 0) }
}
