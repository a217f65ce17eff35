.budget { display: grid; gap: 0.4rem }
.budget .legend { font-size: 0.8rem; gap: 0.1rem 0.4rem; justify-content: space-between }
.budget .legend li { gap: 0.25rem }
.budget .legend li::before { width: 0.3rem }

/* The bar is drawn as a battery, whose whole length is 100%. */
.cell {
  border: 2px solid var(--foreground);
  border-radius: 6px;
  display: flex;
  height: 1.9rem;
  margin-inline-end: 6px;
  padding: 2px;
  position: relative;
}

.cell::after {
  background: var(--foreground);
  border-radius: 0 3px 3px 0;
  content: "";
  inset: 25% -7px 25% auto;
  position: absolute;
  width: 5px;
}

.cell span { background: var(--mark); box-shadow: inset -1px 0 var(--card); transition: width 0.3s }

[data-part="Out"] { --mark: var(--cooling) }
[data-part="Strips"] { --mark: var(--covered) }
[data-part="Home"] { --mark: var(--flying) }
[data-part="Reserve"] { --mark: var(--charging) }
[data-part="Spare"] { --mark: var(--ground) }
