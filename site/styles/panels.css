.data-dialog { --code-min-height: 12rem; --code-max-height: 12rem; width: 38rem; }
.findings { min-height: 2.8rem; overflow-wrap: anywhere; }

.fold-note { color: var(--withheld); }
.folds [aria-pressed="true"] { background: var(--withheld); color: var(--card); }

.piecewise { display: flex; gap: 0.6rem; font-family: var(--font-heading); font-size: 1.15rem; }
.piecewise > span { align-self: center; white-space: nowrap; }
.piecewise svg { flex: none; width: 12px; height: auto; contain: size; aspect-ratio: 1; }
.piecewise path { fill: none; stroke: currentColor; stroke-width: 1.4; vector-effect: non-scaling-stroke; }
.piecewise ul { display: grid; grid-template-columns: auto auto; gap: 0.3rem 2rem; margin: 0; padding: 0.2rem 0; }
.piecewise li { display: grid; grid-column: 1 / -1; grid-template-columns: subgrid; margin: 0; }
.piecewise li > :first-child { overflow-wrap: anywhere; }

@media (max-width: 40rem) {
  .piecewise { font-size: 1rem; }
  .piecewise ul { grid-template-columns: auto; }
}

.method {
  display: grid;
  grid-template-columns: repeat(auto-fit, minmax(min(20rem, 100%), 1fr));
  gap: 1.25rem 2.5rem;
  padding: 1rem 0.75rem 0;
}

.method h2 { margin-bottom: 0.3rem; font-size: 1.1rem; }
.method p { color: var(--muted-foreground); }

.rows { max-height: 26rem; }
