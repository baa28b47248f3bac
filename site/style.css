@import "stet/look";

@palette { color: #4cc2ff; gray: cool }

.dark {
  color-scheme: dark;
  --font-size: 0.875rem;
  --spacing: 3.5px;
  --background: #0a0f1a;
  --card: #101827;
  --popover: #121b2c;
  --raised: #172236;
  --secondary: #1c2940;
  --accent: #263753;
  --muted: #172236;
  --border: #212e45;
  --line-strong: #3a4c6b;
  --muted-foreground: #9aabc4;

  /* Each of these means the same thing on the map, in the charts and in a tree of calls. */
  --good: #3ddc97;
  --bad: #ff6070;
  --symptom: #e6cf72;
  --timeout: #c9d3e3;
  --first-try: #4cc2ff;
  --retry: #ff9d42;
  --wasted: #c08bff;
  --queued: #7587a6;
}

body { background: var(--background); }
h1, h2, h3, p { margin: 0; }

.app {
  --gutter: 0.75rem;
  display: grid;
  grid-template-columns: minmax(0, 1fr);
  gap: var(--gutter);
  max-width: 105rem;
  margin-inline: auto;
  padding: var(--gutter);
  font-variant-numeric: tabular-nums;
}

main { display: grid; grid-template-columns: clamp(15rem, 18vw, 18rem) minmax(0, 1fr) clamp(23rem, 24vw, 24rem); gap: var(--gutter); }
.middle, .findings { display: grid; grid-template-rows: auto 1fr; grid-template-columns: minmax(0, 1fr); gap: var(--gutter); }

/* Three columns fit the window's height, so that nothing scrolls the map, the charts or the causes away. */
@media screen and (width >= 76rem) {
  .app { grid-template-rows: auto auto minmax(0, 1fr); height: clamp(40rem, 100dvh, 64rem); }
  main { grid-template-rows: minmax(0, 1fr); }
  .middle { grid-template-rows: minmax(0, 5fr) 2fr; }
}
@media (width >= 76rem) and (height < 56rem) { .app { --gutter: 0.5rem; } }

/* With no room for three columns, the map goes across the top. */
@media (width < 76rem) {
  main { grid-template-columns: repeat(2, minmax(0, 1fr)); }
  .middle { grid-area: 1 / 1 / 2 / -1; }
}
@media (width < 44rem) {
  main { grid-template-columns: minmax(0, 1fr); }
  .middle, .findings { display: contents; }
  main .map { order: -2; }
  main .console { order: -1; }
}

.panel { padding: 0.875rem; border: 1px solid var(--border); border-radius: 0.75rem; background: var(--card); }
.panel h2 { font-size: 0.9375rem; }

.good { --tone: var(--good); }
.bad { --tone: var(--bad); }
.timeout { --tone: var(--timeout); }
.first-try { --tone: var(--first-try); }
.retry { --tone: var(--retry); }
.wasted { --tone: var(--wasted); }

.legend { display: flex; flex-wrap: wrap; gap: 0 0.625rem; margin: 0; padding: 0; list-style: none; color: var(--muted-foreground); font-size: 0.6875rem; }
.legend li { margin: 0; }
.legend li::before { content: ""; display: inline-block; width: 0.5rem; height: 0.5rem; margin-inline-end: 0.25rem; border-radius: 2px; background: var(--tone); }
