.map {
  padding: 0.5rem;
  background: radial-gradient(var(--border) 1px, transparent 1px) 0 0 / 22px 22px, var(--card);
}
svg { display: block; width: 100%; user-select: none; }

/* The map shrinks to the height that the charts leave it. */
@media screen and (width >= 76rem) {
  .map { container-type: size; }
  svg { height: 100cqh; }
}

/* On a phone, the zoom buttons would cover a service. */
@media (width < 44rem) { svg { padding-bottom: 2.75rem; } }

.wire, .optional { fill: none; stroke: var(--line-strong); stroke-width: 1.5; transition: stroke 0.4s; }
.optional { stroke-dasharray: 4 5; }
.wire.troubled { stroke: color-mix(in srgb, var(--bad) 60%, transparent); }

.disc { fill: var(--raised); stroke: var(--line-strong); }
.figure { fill: none; stroke: var(--foreground); stroke-width: 2; stroke-linecap: round; }
.customers text { fill: var(--muted-foreground); font-size: 13px; text-anchor: end; }
.customers .name { fill: var(--foreground); font-size: 15px; font-weight: 600; }

.dots, .sample { fill: none; stroke-width: 5; stroke-linecap: round; }
.first_try { stroke: var(--first-try); }
.retry { stroke: var(--retry); }
.dots.retry { stroke-width: 3.5; }
.blocked { stroke: var(--queued); stroke-width: 3.5; }
.trial { stroke: white; stroke-width: 10; }

.key text { fill: var(--muted-foreground); font-size: 13px; }
.busy { fill: var(--first-try); }
.abandoned { fill: var(--wasted); }
