.diagram { break-inside: avoid; display: grid; gap: 3px }
h2 { font-size: 1.05rem; margin: 0 }

.cells {
  border: 1px solid var(--hedge);
  border-radius: 3px;
  display: flex;
  height: 1.7rem;
  overflow: hidden;
}

.cells span { background: var(--mark); box-shadow: inset -1px 0 var(--furrow); flex: 1 }
.cells.is-fine span { box-shadow: none }

/* A cell that's narrower than a pixel may not be drawn, and a rejected one has to be. */
.cells.is-fine [data-mark="rejected"] { position: relative }

.cells.is-fine [data-mark="rejected"]::after {
  background: var(--mark);
  content: "";
  inset: 0 -0.5px;
  position: absolute;
}

.pass {
  display: flex;
  font-size: 0.7rem;
  font-weight: 700;
  height: 0.95rem;
  line-height: 0.95rem;
  padding-inline: 1px;
}

.finished {
  background: var(--flying);
  border-radius: 3px;
  color: var(--card);
  overflow: hidden;
  text-align: center;
}

.broken-off {
  background: repeating-linear-gradient(135deg, var(--interrupted) 0 2px, transparent 2px 4px);
  border-radius: 3px;
}
