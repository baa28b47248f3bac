.service { --tone: var(--line-strong); cursor: pointer; outline: none; }
.service.symptom { --tone: var(--symptom); }
.service.cause { --tone: var(--bad); }

.body {
  fill: color-mix(in srgb, var(--tone) 10%, var(--raised));
  stroke: var(--tone);
  stroke-width: 1.25;
  transition: fill 0.4s, stroke 0.4s;
}
.cause .body { stroke-width: 2; filter: drop-shadow(0 0 12px color-mix(in srgb, var(--bad) 65%, transparent)); }

.halo { fill: none; stroke-width: 2; }
.service:hover .halo { stroke: var(--line-strong); }
.service[aria-pressed="true"] .halo { stroke: var(--first-try); }
.service:focus-visible .halo { stroke: var(--foreground); }

text { fill: var(--muted-foreground); font-size: 13px; }
.name { fill: var(--foreground); font-size: 15px; font-weight: 600; }
.amplification { fill: var(--retry); font-size: 14px; font-weight: 700; text-anchor: end; }
.failing { fill: var(--foreground); text-anchor: end; }

.gauges text { font-size: 11px; }
.gauges rect { transition: width 0.15s linear; }
.track { fill: var(--background); }
.busy { fill: var(--first-try); }
.abandoned { fill: var(--wasted); }
.queued { fill: var(--queued); }
.saved { fill: var(--retry); }
.left { fill: var(--retry); font-weight: 600; text-anchor: end; }

.standing rect { fill: var(--tone); }
.fault rect { fill: var(--foreground); }
.standing text, .fault text, .storm text { fill: var(--background); font-size: 11px; font-weight: 700; text-anchor: middle; }
.standing text { font-size: 10px; text-transform: uppercase; }

.storm rect { fill: var(--retry); stroke: var(--background); stroke-width: 5; paint-order: stroke; }
.storm .ring { fill: color-mix(in srgb, var(--retry) 14%, transparent); stroke: var(--retry); stroke-width: 2; stroke-dasharray: 7 5; }
.storm text { text-transform: uppercase; }

.breaker { color: var(--good); }
.breaker.open { color: var(--foreground); }
.breaker rect { fill: var(--background); stroke: var(--line-strong); }
.breaker.open rect { fill: color-mix(in srgb, var(--bad) 45%, var(--background)); stroke: var(--bad); }
.breaker circle, .breaker text { fill: currentColor; font-size: 11px; font-weight: 600; }
.breaker line { stroke: currentColor; stroke-width: 1.5; transform-origin: 7px 2px; transition: rotate 0.25s; }
.breaker.open line { rotate: -40deg; }
