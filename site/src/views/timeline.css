.chart {
  display: grid;
  gap: 0.3rem 0.7rem;
  grid-template-columns: fit-content(6rem) 1fr;
  padding-inline-end: 0.6rem;
}

.lane { align-items: center; display: grid; grid-column: 1 / -1; grid-template-columns: subgrid }
.lane b { overflow: hidden; text-overflow: ellipsis; white-space: nowrap }
.track { background: var(--muted); border-radius: 5px; height: 1.5rem; position: relative }

.flying { --mark: var(--flying) }
.cooling { --mark: var(--cooling) }
.charging { --mark: var(--charging) }

.bar {
  background: var(--mark);
  border-radius: 4px;
  color: var(--card);
  font-size: 0.8rem;
  font-weight: 700;
  inset-block: 0;
  line-height: 1.5rem;
  min-width: 2px;
  overflow: hidden;
  position: absolute;
  text-align: center;
}

/* The three differ in height as well as in color. */
.bar.cooling { border-radius: 0; inset-block: 0.6rem }
.bar.charging { inset-block: 0.3rem }

.to-come {
  background: color-mix(in srgb, var(--card) 50%, transparent);
  border-inline-start: 2px solid var(--foreground);
  inset: -0.15rem 0;
  pointer-events: none;
  position: absolute;
}

.hours { color: var(--muted-foreground); font-size: 0.8rem; height: 1rem; position: relative }
.hours span { position: absolute; translate: -50% }

.times { font-size: 0.9rem }
.times dl { display: flex; flex-wrap: wrap; gap: 0.7rem 2rem }
.times dt { font-weight: 700 }
.times dd, .times ul { list-style: none; margin: 0; padding: 0 }

@media print {
  .times:not([open]) { display: none }
}
