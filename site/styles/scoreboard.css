.totals { display: grid; grid-template-columns: 1fr 1fr; gap: 0.75rem; margin: 0; }
.totals > div { display: block; }
.totals :is(dt, dd) { margin: 0; color: var(--muted-foreground); font-size: 0.8rem; }
.totals dt { color: var(--foreground); font-weight: 600; }
.totals .total { font-size: 1.7rem; line-height: 1.2; font-variant-numeric: tabular-nums; overflow-wrap: anywhere; }
.totals > :first-child .total { color: var(--primary-text); font-weight: 700; }

.knot-cards { display: grid; gap: 0.6rem; margin: 0; padding: 0; list-style: none; outline: none; }

.knot-card {
  display: grid;
  gap: 0.4rem;
  margin: 0;
  padding: 0.5rem 0.75rem 0.7rem;
  border: 1px solid var(--border);
  border-radius: 10px;
}

.knot-card.selected {
  border-color: var(--verdict);
  background: color-mix(in oklab, var(--verdict) 4%, var(--card));
}

.knot-card :is(header, footer, label) { display: flex; align-items: center; gap: 0.5rem; }
.knot-card :is(header, footer) > :last-child { margin-inline-start: auto; }
.knot-card h3 { font: 700 0.95rem var(--font-sans); }
.knot-card label { color: var(--muted-foreground); font-weight: 400; }
.knot-card input { width: 100%; max-width: 9rem; min-height: 1.9rem; padding-block: 0; }

.verdict {
  padding: 0.1rem 0.55rem;
  border-radius: 1rem;
  background: var(--verdict);
  color: var(--card);
  font-size: 0.76rem;
  font-weight: 600;
}

.comparison { display: grid; grid-template-columns: auto 1fr auto; gap: 0.1rem 0.6rem; margin: 0; font-size: 0.8rem; }
.comparison > div { display: grid; grid-column: 1 / -1; grid-template-columns: subgrid; align-items: center; }
.comparison dt { color: var(--muted-foreground); font-weight: 400; }
.comparison dd { min-width: 2.6rem; margin: 0; text-align: end; font-variant-numeric: tabular-nums; }

.error-bar { display: block; height: 7px; border-radius: 4px; background: var(--input); }
.comparison > :nth-child(2) .error-bar { background: var(--verdict); }

.pips { display: flex; gap: 4px; }
.pips i { width: 9px; height: 9px; border: 1.5px solid var(--input); border-radius: 50%; }
.pips .helped { border-color: var(--verdict); background: var(--verdict); }

.luck { padding-top: 0.5rem; border-top: 1px solid var(--border); color: var(--muted-foreground); font-size: 0.8rem; }
.luck progress { flex: 1; width: 0; }
.luck .progress-text { font-variant-numeric: tabular-nums; }
.luck p:first-child { margin-top: 0.35rem; }
.luck .count { color: var(--foreground); font-weight: 600; }

.slopes { color: var(--muted-foreground); font-size: 0.8rem; }
