@import "stet/look";

@palette { color: #0b7d6e }

:root {
  --fresh: light-dark(#0e9482, #3ccfb8);
  --fresh-text: light-dark(#08695c, #6fe0ce);
  --stale: light-dark(#e3a008, #f0b840);
  --stale-text: light-dark(#94590a, #f5c866);
  --missed: light-dark(#cc3326, #ff8577);
  --late: light-dark(#7440c4, #bd9bff);
  --late-stripes: repeating-linear-gradient(135deg, var(--late) 0 2px, var(--card) 2px 3px);
  --idle: light-dark(#c3cfcd, #46524f);
  --branch: light-dark(#7fb5ad, #3d7f75);
  --grid: color-mix(in srgb, var(--foreground) 7%, transparent);
}

/* A row that's scrolled to has to clear the timeline's ruler. */
html { scroll-padding-top: 6.5rem }
html, body { background: light-dark(#f4f6f3, #0d1312) }

.app { max-width: 92rem; margin: auto; padding: 1.25rem clamp(0.75rem, 2.5vw, 2rem) 3rem }

.masthead {
  display: flex;
  flex-wrap: wrap;
  align-items: center;
  justify-content: space-between;
  gap: 0.75rem 2rem;
  margin-bottom: 1.25rem;
}

.masthead h1 { display: flex; align-items: center; gap: 0.5rem; font-size: 1.5rem }
.toolbar { --gap: 0.125rem }
.masthead h1 svg { color: var(--fresh) }

main { display: grid; grid-template-columns: minmax(0, 1fr); gap: 1rem }

.overview-row {
  display: flex;
  flex-wrap: wrap;
  align-items: start;
  justify-content: space-between;
  gap: 0.75rem 2rem;
  /* This has room for an overload's lines, so the tabs stay put when one appears. */
  min-height: 5.5rem;
}

/* A question may name a mirror, and a long name has no spaces to break at. */
dialog p { overflow-wrap: anywhere }

[role="tablist"] { margin: -0.375rem 0 0 }
[role="tab"] { font-weight: 600 }
[role="tab"] svg { color: var(--fresh) }
[role="tabpanel"] { margin: 0; padding: 0 }

.trace { display: grid; grid-template-columns: minmax(0, 1fr) 22rem; align-items: start; gap: 1rem }

@media (width < 68rem) {
  .trace { grid-template-columns: minmax(0, 1fr) }
}
