#charts { --dot-size: 6.5px; display: grid; grid-template-columns: minmax(0, 1fr); gap: 0.5rem; }
#charts.crowded { --dot-size: 3.5px; }
#charts figure { margin: 0; }
#charts figcaption { margin: 0; color: var(--muted-foreground); font-size: 0.82rem; overflow-wrap: anywhere; }
#charts figcaption b { color: var(--foreground); font-weight: 600; }
#charts figure > svg { display: block; width: 100%; user-select: none; }
#charts figure > svg path { fill: none; stroke-linecap: round; stroke-linejoin: round; pointer-events: none; }

.axis line { stroke: var(--border); }
.x-axis line { stroke: var(--input); }
.axis text { fill: var(--muted-foreground); font-size: 11.5px; font-variant-numeric: tabular-nums; }

.dots { stroke: var(--dot); stroke-width: var(--dot-size); opacity: 0.6; }
.trend { stroke: var(--chart-1); stroke-width: 3; }
