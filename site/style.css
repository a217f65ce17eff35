@import "stet/look";

@palette { color: #2f6b3f }

/* The colors that the map, the timeline and the cards share. */
:root {
  --font-heading: "Iowan Old Style", "Palatino Linotype", Palatino, Georgia, "Liberation Serif", serif;
  --paper: light-dark(#f5f2e8, #151814);
  --ground: light-dark(#e6ead6, #1f271e);
  --ring-line: light-dark(#9fac8a, #52624b);
  --hedge: light-dark(#35532f, #8aa877);
  --furrow: light-dark(#3c4a2240, #00000060);
  --unflown: light-dark(#f6edc8, #4a4630);
  --covered: light-dark(#66a564, #4b8f52);
  --overlapped: light-dark(#245c36, #a3dc9c);
  --interrupted: light-dark(#b81e66, #f56fab);
  --flying: light-dark(#c2510c, #f5954a);
  --cooling: light-dark(#2f7fb5, #6db7e6);
  --charging: light-dark(#d9a514, #e3bb45);
}

[data-mark="unflown"] { --mark: var(--unflown) }
[data-mark="covered"] { --mark: var(--covered) }
[data-mark="overlapped"] { --mark: var(--overlapped) }
[data-mark="interrupted"] { --mark: var(--interrupted) }

/* What's only planned is paler than what has been flown. */
[data-mark="planned"] { --mark: light-dark(#b5d49a, #3c6340) }

/* The bands run across a strip, so that they show however narrow it is, and without color. */
[data-mark="rejected"] {
  --mark: repeating-linear-gradient(var(--foreground) 0 2px, var(--card) 2px 5px);
}

html, body { background: var(--paper) }
h1, h2 { font-family: var(--font-heading); letter-spacing: 0 }
h1 { font-size: 1.9rem }
h2 { font-size: 1.25rem }

.masthead, main { box-sizing: border-box; padding-inline: max(1rem, (100% - 80rem) / 2) }
main { display: grid; gap: 1rem; grid-template-columns: minmax(0, 1fr); padding-block: 1.1rem 3rem }

.masthead {
  align-items: center;
  background: #1d3a27;
  color: #f5f2e8;
  display: flex;
  flex-wrap: wrap;
  gap: 0.25rem 0.75rem;
  min-height: 3.4rem;
  padding-block: 0.5rem;
}

.masthead .title {
  align-items: center;
  display: flex;
  font: 700 1.2rem var(--font-heading);
  gap: 0.5rem;
  margin-inline-end: auto;
}

.tools { display: flex; flex-wrap: wrap; gap: 0.25rem 0.4rem }
.intro { align-items: baseline; display: flex; flex-wrap: wrap; gap: 0.25rem 1rem }

.panel tr { --row-background: var(--card) }

.panel {
  background: var(--card);
  border: 1px solid var(--border);
  border-radius: 12px;
  min-width: 0;
}

.padded { display: grid; gap: 0.9rem; grid-template-columns: minmax(0, 1fr); padding: 1.1rem }
.map-panel { overflow: hidden }
.map-panel .map-key { padding: 0.5rem 1.1rem }

.heading {
  align-items: center;
  display: flex;
  flex-wrap: wrap;
  gap: 0.4rem 1rem;
  justify-content: space-between;
}

.legend {
  display: flex;
  flex-wrap: wrap;
  font-size: 0.85rem;
  gap: 0.2rem 1rem;
  list-style: none;
  margin: 0;
  padding: 0;
}

.legend li { align-items: center; display: flex; gap: 0.35rem; margin: 0 }

.legend li::before {
  background: var(--mark);
  border: 1px solid var(--furrow);
  border-radius: 3px;
  content: "";
  height: 0.75rem;
  width: 0.75rem;
}

.workspace {
  align-items: start;
  display: grid;
  gap: 1rem;
  grid-template-columns: minmax(0, 1fr) 26rem;
}

.workspace.is-under-way { grid-template-columns: 27rem minmax(0, 1fr) }
.side, .stage { display: grid; gap: 1rem; grid-template-columns: minmax(0, 1fr) }

.figures {
  display: flex;
  flex-wrap: wrap;
  gap: 0.5rem 1.5rem;
  justify-content: space-between;
  margin: 0;
}

.figures dt { color: var(--muted-foreground); font-size: 0.85rem }
.figures dd { font-size: 1.5rem; font-variant-numeric: tabular-nums; font-weight: 650; margin: 0 }

.entries { display: grid; gap: 0.75rem; grid-template-columns: repeat(2, minmax(0, 1fr)) }
.entries .across { grid-column: 1 / -1 }
@media (width < 40rem) { .entries.has-long-choices { grid-template-columns: minmax(0, 1fr) } }
.entries input, .entries select { min-width: 0; width: 100% }
.hint { color: var(--muted-foreground); font-size: 0.9rem }

.plan-rows { list-style: none; margin: 0; padding: 0 }

.plan-row {
  align-items: center;
  display: flex;
  flex: 1;
  margin: 0;
  min-width: 0;
  padding-block: 0.3rem;
}

.plan-row > div { display: grid; flex: 1; overflow-wrap: anywhere }
.plan-row > div > button { justify-self: start; margin-block: 0.3rem }
.plan-row small { color: var(--muted-foreground) }

button.big { font-size: 1rem; min-height: 2.75rem }
.eyebrow { color: var(--flying); font-size: 0.95rem; font-weight: 700 }
.step header { display: grid; gap: 0.15rem }
.step h2 { font-size: 1.6rem; margin: 0; padding: 0; overflow-wrap: anywhere }
.step progress { width: 100% }
.callout { background: var(--unflown); border-radius: 8px; padding: 0.55rem 0.75rem }
.chores { list-style: none; margin: 0 }
.step:focus { outline: none }
h1 time { color: var(--primary-text); font-variant-numeric: tabular-nums }

.verdict { border-inline-start: 3px solid var(--covered); padding-inline-start: 0.6rem }
.verdict.is-short { border-color: var(--interrupted) }

@media (width < 60rem) {
  .workspace, .workspace.is-under-way { grid-template-columns: minmax(0, 1fr) }
}

/* On a phone, the zoom buttons would cover the fields, and the map can be pinched. */
@media (width < 40rem) {
  .map-panel button { display: none }
  .tools > button { padding-inline: 0.5rem }
}

@media (prefers-reduced-motion: reduce) {
  * { transition: none !important }
}

@media print {
  html, body { background: none }
  main { print-color-adjust: exact }
  .masthead, .tools, main button { display: none }
  .table-actions, table:has(.table-actions) th:last-child { display: none }
  .panel { break-inside: avoid }

  /* A heading of the log is inside the button that sorts by it, so just its words are printed. */
  main button.table-sort { display: contents }
  main button.table-sort > :not(:first-child) { display: none }
}
