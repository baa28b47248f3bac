.requests { display: flex; flex-direction: column; gap: 0.5rem; padding-block: 0.375rem 0.5rem; }
header { display: flex; align-items: center; justify-content: space-between; }

.totals { display: flex; justify-content: space-between; gap: 0.25rem; margin: 0; text-align: center; }
.totals div { display: flex; flex-direction: column-reverse; }
.totals dt { color: var(--muted-foreground); font-size: 0.6875rem; font-weight: 400; }
.totals dd { margin: 0; color: var(--tone, var(--foreground)); font-weight: 600; }

/* The list fills what's left of the column, and its rows don't make that any taller. */
.shelf { position: relative; flex: 1 0 14rem; margin: 0; padding: 0; }
.listing { position: absolute; inset: 0; display: flex; flex-direction: column; gap: 0.25rem; }
.pages { justify-content: center; font-size: 0.75rem; }
.rows :global(tr), .rows :global(th) { --row-background: var(--card); background: var(--card); }
.rows :global(tbody tr:hover) { --row-background: var(--secondary); }
.rows { min-height: 0; font-size: 0.8125rem; }
.rows :global(td) { height: auto; padding-block: 0.25rem; }
.rows :global(td), .rows :global(th) { padding-inline: 0.375rem; }

.outcome.success { color: var(--good); }
.outcome.failure { color: var(--bad); }
.outcome.timeout { color: var(--timeout); }

@media screen and (width >= 76rem) { .shelf { flex-basis: 5rem; } }
@media (width >= 76rem) and (height < 56rem) {
  .requests { gap: 0.125rem; padding-block: 0 0.25rem; line-height: 1.25; }
  .listing { gap: 0; }
  .rows :global(td) { padding-block: 0.125rem; }

  /* This is what an empty list shows. */
  .rows :global(table + *) { padding-block: 0.375rem 0; }
}
