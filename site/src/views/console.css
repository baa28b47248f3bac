/* Its height is fixed, so that what's below doesn't move as the findings come and go.
   It has room for two causes that each have every kind of evidence. */
.console { display: flex; flex-direction: column; gap: 0.375rem; height: 21.5rem; padding-block: 0.5rem; overflow-y: auto; scrollbar-width: thin; }
header { display: flex; align-items: center; justify-content: space-between; gap: 0.5rem; }
ul { margin: 0; padding: 0; list-style: none; font-size: 0.8125rem; line-height: 1.2; }
li { margin: 0; text-wrap: pretty; }
h3 { color: var(--symptom); font-size: 0.6875rem; letter-spacing: 0.08em; text-transform: uppercase; }

.health {
  padding: 0.125rem 0.625rem;
  border-radius: 1rem;
  background: color-mix(in srgb, currentColor 14%, transparent);
  color: var(--muted-foreground);
  font-size: 0.8125rem;
  font-weight: 600;
}
.well { color: var(--good); }
.coping, .degraded { color: var(--symptom); }
.outage { background: var(--bad); color: var(--background); }

.finding {
  display: grid;
  grid-template-columns: auto 1fr;
  align-items: baseline;
  gap: 0.125rem 0.625rem;
  padding: 0.25rem 0.625rem 0.375rem;
  border: 1px solid color-mix(in srgb, var(--bad) 50%, transparent);
  border-radius: 0.5rem;
  background: color-mix(in srgb, var(--bad) 10%, transparent);
}
.finding h3 { color: var(--bad); }
.finding ul { grid-column: 1 / -1; }
.culprit { justify-self: start; color: var(--foreground); font-size: 1.0625rem; font-weight: 700; }

.symptoms li { display: grid; grid-template-columns: 4.625rem 4.25rem 1fr; gap: 0.25rem; font-size: 0.75rem; line-height: 1.5; }
.share, .source { text-align: end; }

.quiet { margin: auto 0.75rem; color: var(--muted-foreground); text-align: center; }
.quiet strong { display: block; margin-bottom: 0.375rem; color: var(--foreground); }
