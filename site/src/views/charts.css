.charts { display: grid; grid-template-columns: repeat(auto-fit, minmax(11.5rem, 1fr)); gap: var(--gutter); }
@media (width >= 76rem) { .charts { grid-template-columns: repeat(3, minmax(0, 1fr)); } }
.chart { display: flex; flex-direction: column; padding: var(--gutter) 0.75rem; }

.chart h2 { display: flex; align-items: center; gap: 0.5rem; min-height: 2.25rem; }
.figure { font-size: 1.625rem; line-height: 1; }
.caption { color: var(--muted-foreground); font-size: 0.75rem; font-weight: 400; letter-spacing: 0; line-height: 1.25; }
.checkouts { line-height: 1; }

.scale { margin-top: 0.25rem; color: var(--muted-foreground); font-size: 0.6875rem; }
svg { flex: 1 0 4.5rem; width: 100%; height: 0; margin-bottom: 0.5rem; border-block: 1px solid var(--border); }
path { fill: var(--tone); shape-rendering: crispEdges; }
.mark { fill: none; stroke: var(--foreground); stroke-dasharray: 3 3; vector-effect: non-scaling-stroke; }

@media (width >= 76rem) and (height < 56rem) { svg { flex-basis: 3rem; margin-bottom: 0.25rem; } }
