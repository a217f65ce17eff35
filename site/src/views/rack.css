.rack {
  display: grid;
  gap: 0.75rem;
  grid-template-columns: repeat(auto-fit, minmax(10rem, 1fr));
  list-style: none;
  margin: 0;
  padding: 0;
}

.battery {
  align-items: center;
  display: flex;
  flex-wrap: wrap;
  gap: 0.45rem;
  justify-content: space-between;
  margin: 0;
  padding: 0.7rem 0.85rem;
}

.battery.is-due { border-color: var(--primary); box-shadow: 0 0 0 2px var(--primary) }

[data-stage="ready"] { --mark: var(--covered) }
[data-stage="flying"] { --mark: var(--flying) }
[data-stage="cooling"] { --mark: var(--cooling) }
[data-stage="charging"] { --mark: var(--charging) }
[data-stage="aside"] { --mark: var(--muted-foreground) }

.name {
  align-items: baseline;
  display: flex;
  gap: 0.5rem;
  justify-content: space-between;
  overflow-wrap: anywhere;
  width: 100%;
}

.level {
  font-size: 1.15rem;
  font-variant-numeric: tabular-nums;
  font-weight: 650;
  white-space: nowrap;
}

.gauge {
  background: var(--muted);
  border-radius: 4px;
  height: 0.6rem;
  overflow: hidden;
  width: 100%;
}

.gauge span { background: var(--mark); display: block; height: 100%; transition: width 0.4s }
.stage-words { color: var(--muted-foreground); font-size: 0.9rem; width: 100% }
.buttons { display: flex; gap: 0.25rem; justify-content: space-between; width: 100% }
