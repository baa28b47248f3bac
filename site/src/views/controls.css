.controls { display: grid; grid-template-rows: auto 1fr; gap: var(--gutter); overflow-y: auto; scrollbar-width: thin; }
fieldset { min-width: 0; margin: 0; padding: 0; border: 0; }
.panel, fieldset { display: grid; grid-template-columns: minmax(0, 1fr); gap: 0.625rem; align-content: start; }

header { display: flex; align-items: center; justify-content: space-between; gap: 0.5rem; }
header h2 { white-space: nowrap; }
select { width: auto; min-width: 0; font-size: 0.8125rem; }

.segmented { display: flex; }
.segmented button { flex: auto; padding-inline: 0.375rem; font-size: 0.8125rem; white-space: nowrap; }

.toggle { display: flex; flex-wrap: nowrap; align-items: center; justify-content: space-between; gap: 0.25rem; }
.slider { display: grid; grid-template-columns: 1fr auto; align-items: center; gap: 0.125rem 0.5rem; }
.slider input { grid-column: 1 / -1; width: 100%; margin: 0; }
.reading { color: var(--first-try); font-weight: 600; }
.toggle small { display: block; color: var(--muted-foreground); font-size: 0.75rem; font-weight: 400; }
.whole-shop { padding-top: 0.625rem; border-top: 1px solid var(--border); }

@media (width >= 76rem) and (height < 60rem) {
  .panel { padding-block: 0.5rem; }
  .panel, fieldset { gap: 0.375rem; }
  .slider { row-gap: 0; }
  .slider input { margin-block: -0.25rem; }
  .whole-shop { padding-top: 0.375rem; }
  label, small { line-height: 1.2; }
}
