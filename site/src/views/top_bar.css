.top-bar { display: flex; flex-wrap: wrap; align-items: center; gap: 0.5rem 0.75rem; }
.top-bar > :global(svg) { width: 1.6rem; height: 1.6rem; color: var(--retry); }
h1 { font-size: 1.25rem; }
.clock { font-size: 1rem; font-weight: 600; }
.pause { min-width: 6.5rem; }
select { width: auto; }
.drill { margin-inline-end: 1rem; }

@media (width < 68rem) { p { display: none; } }
@media (width < 44rem) { .row { flex: 1 0 100%; justify-content: space-between; margin: 0; } }
