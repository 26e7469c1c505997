#charts { --dot-size: 6.5px; display: grid; grid-template-columns: minmax(0, 1fr); gap: 0.5rem; }
@media (max-width: 40rem) { #charts { --dot-size: 4.5px; } }
#charts.crowded { --dot-size: 3.5px; }
#charts figure { position: relative; margin: 0; }
#charts figcaption { margin: 0; color: var(--muted-foreground); font-size: 0.82rem; overflow-wrap: anywhere; }
#charts figcaption b { color: var(--foreground); font-weight: 600; }
#charts figure > svg { display: block; width: 100%; user-select: none; }
#charts figure > svg path { fill: none; stroke-linecap: round; stroke-linejoin: round; pointer-events: none; }

.axis line { stroke: var(--border); }
.x-axis line { stroke: var(--input); }
.axis text { fill: var(--muted-foreground); font-size: 11.5px; font-variant-numeric: tabular-nums; }
.y-axis text { stroke: var(--card); stroke-width: 6; paint-order: stroke; }

.dots { stroke: var(--dot); stroke-width: var(--dot-size); opacity: 0.6; }
.hollow-dot { fill: none; stroke: var(--dot); stroke-width: 1.5; pointer-events: none; }
.trend { stroke: var(--chart-1); stroke-width: 3; }
.trend.faded { opacity: 0.25; }
.ghost-line { stroke: var(--foreground); stroke-width: 1.5; stroke-dasharray: 5 5; opacity: 0.55; }
.fold-line { stroke: var(--withheld); stroke-width: 2; }
.withheld-dots { stroke: var(--withheld); stroke-width: calc(var(--dot-size) * 1.5); }

.ghost-key { margin-inline-end: auto; }
.ghost-key::before {
  content: "";
  display: inline-block;
  width: 1.5rem;
  margin-inline-end: 0.4rem;
  border-top: 2px dashed;
  vertical-align: middle;
}

.blank { fill: transparent; cursor: copy; }
.refused-piece { fill: var(--destructive); opacity: 0.18; pointer-events: none; }

/* This lies over the chart, so that nothing moves under the pointer when it appears. */
.notice {
  position: absolute;
  inset: -0.25rem 0 auto;
  padding: 0.3rem 0.6rem;
  border-radius: 6px;
  background: var(--destructive-soft);
  color: var(--destructive);
  font-size: 0.85rem;
  text-align: center;
  pointer-events: none;
}

/* A verdict has the same color wherever it shows. */
.useful { --verdict: var(--success); }
.unclear { --verdict: var(--warning); }
.useless { --verdict: var(--destructive); }

/* A finger that moves sideways drags a knot, and one that moves up or down still scrolls. */
#trend { touch-action: pan-y pinch-zoom; }

.guide { stroke: var(--verdict); stroke-dasharray: 2 3; }
.knot { cursor: ew-resize; outline: none; }
.knot .reach { fill: transparent; }
.knot .bead { fill: var(--verdict); stroke: var(--card); stroke-width: 2; transition: fill 0.15s; }
.knot text { font-size: 12px; font-weight: 700; text-anchor: middle; }
.knot .letter { fill: var(--card); }
.knot :is(.place, .tag) { fill: var(--verdict); stroke: var(--card); stroke-width: 5; paint-order: stroke; }
.knot .halo { fill: var(--verdict); fill-opacity: 0; transition: fill-opacity 0.15s; }
.knot:is(:hover, .selected) .halo { fill-opacity: 0.18; }
.knot:focus-visible .halo { stroke: var(--ring); stroke-width: 2; }

#errors { --dot-size: 3px; }
.stems { stroke-width: 2.5; opacity: 0.75; }
.crowded .stems { stroke-width: 0.5; }
.stems.above { stroke: light-dark(#4a86c5, #6ea8e6); }
.stems.below { stroke: light-dark(#dd8a4e, #e09a63); }

.valley { fill: var(--chart-1); opacity: 0.14; }
.profile { stroke: var(--chart-1); stroke-width: 2; }
.here { fill: var(--chart-1); stroke: var(--card); stroke-width: 2; }
.level, .luck-level, .plot-note { fill: var(--muted-foreground); font-size: 12px; }
.level, .luck-level { stroke: var(--card); stroke-width: 4; paint-order: stroke; }
.level { text-anchor: end; }
.luck-level { fill: var(--foreground); }
.luck-line { stroke: var(--foreground); stroke-width: 1; }
.plot-note { text-anchor: middle; }
.survey-caption .segmented { flex-wrap: wrap; }
.lowest { min-width: 10rem; }
