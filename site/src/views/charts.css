figure { margin: 0 }
figcaption { margin: 0 0 0.625rem; color: inherit; font-size: inherit; text-align: start }

.plot { position: relative; border-bottom: 1px solid var(--border) }
/* The values are drawn as they are, so the picture is flipped to make them grow upward. */
svg { display: block; width: 100%; height: 100%; scale: 1 -1 }

.axis {
  display: flex;
  justify-content: space-between;
  margin-top: 0.125rem;
  color: var(--muted-foreground);
  font-size: 0.6875rem;
}

.delays .plot { height: 4.25rem; cursor: crosshair; touch-action: pan-y; user-select: none }
.delays polygon { fill: color-mix(in srgb, var(--stale) 45%, transparent) }

.marker {
  position: absolute;
  bottom: 0;
  width: 2px;
  translate: -1px;
  background: var(--foreground);
}

.marker::before {
  content: "";
  position: absolute;
  top: -4px;
  left: -3px;
  width: 8px;
  height: 8px;
  border-radius: 50%;
  background: inherit;
}

.loads .plot { height: 2.25rem }
.loads polygon { fill: var(--branch) }
.over polygon { fill: var(--missed) }
.limit { position: absolute; inset-inline: 0; border-top: 1px dashed var(--foreground) }
