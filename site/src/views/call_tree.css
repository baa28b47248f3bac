/* The bars leave room for the longest name beside the longest verdict. */
.call-tree { --lane: min(56%, 100% - 27rem); width: min(64rem, 100vw - 1rem); max-width: none; margin-top: 4dvh; }
header { display: flex; align-items: center; justify-content: space-between; }

.figures { display: flex; flex-wrap: wrap; gap: 0.5rem clamp(1rem, 4vw, 2.5rem); margin: 0.875rem 0 0; }
.figures dt { color: var(--muted-foreground); font-size: 0.75rem; font-weight: 400; }
.figures dd { margin: 0; color: var(--tone, var(--foreground)); font-size: 1.375rem; font-weight: 700; }

.axis { display: flex; justify-content: space-between; width: var(--lane); margin: 0 0.5rem 0 auto; color: var(--muted-foreground); font-size: 0.75rem; }
.calls { max-height: max(12rem, 88dvh - 18rem); margin-top: 0; border-block: 1px solid var(--border); font-size: 0.8125rem; }
.calls :global([role="treeitem"]) { position: relative; }

.attempt { color: var(--retry); font-size: 0.75rem; }
.refusal { color: var(--retry); font-style: italic; }
.gave-way-note { color: var(--muted-foreground); font-style: italic; }
.trial { font-size: 0.75rem; font-weight: 700; }

.verdict { position: absolute; right: calc(var(--lane) + 1.25rem); color: var(--muted-foreground); }
.succeeded { color: var(--good); }
.failed, .rejected, .gave_way { color: var(--bad); }
.timed_out { color: var(--timeout); }
.blocked { color: var(--symptom); }
.took { display: inline-block; width: 3.5rem; color: var(--muted-foreground); text-align: end; }

.lane { position: absolute; inset-block: 0; right: 0.5rem; width: var(--lane); }
.lane span { position: absolute; }
.span { inset-block: 30%; min-width: 2px; background: var(--tone); }
.failure { inset-block: 15%; width: 3px; margin-left: -1px; border-radius: 2px; background: var(--bad); }
.departure { inset-block: 0; border-left: 1px dashed var(--foreground); }
.legend .left::before { width: 0; border-left: 1px dashed var(--foreground); }

.queued { --tone: var(--queued); }
.working { --tone: var(--first-try); }
.waiting { --tone: color-mix(in srgb, var(--first-try) 35%, transparent); }
.working_in_vain { --tone: var(--wasted); }
.waiting_in_vain { --tone: color-mix(in srgb, var(--wasted) 35%, transparent); }

@media (width < 44rem) {
  .call-tree { --lane: 22%; }
  .calls { font-size: 0.75rem; }
  .took { display: none; }

  /* The longest verdict takes two lines. */
  .gave_way .wording { display: inline-block; width: 4.25rem; font-size: 0.6875rem; line-height: 1; text-align: end; vertical-align: middle; white-space: normal; }
}

/* On a narrow phone the words need the whole row, so its bars go below them. */
@media (width < 28rem) {
  .call-tree { --lane: calc(100% - 1rem); padding-inline: 0.5rem; }
  .calls :global([role="treeitem"]) { height: 2.5rem; padding-bottom: 0.875rem; border-radius: 0; box-shadow: inset 0 -1px var(--border); }
  .verdict { right: 0.5rem; }
  .lane { inset-block: auto 0.125rem; height: 0.75rem; }
}
