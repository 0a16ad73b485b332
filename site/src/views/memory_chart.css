.memory-readout {
  align-self: center;
  padding: 0 12px;
  font-size: 12px;
  line-height: 1.45;
  white-space: nowrap;
}

.memory-readout p { margin: 0; color: var(--faint-ink) }
.memory-readout strong { color: var(--ink); font-size: 1.25rem }

.in-use::before, .unseen::before {
  content: "";
  display: inline-block;
  width: 9px;
  height: 9px;
  margin-right: 6px;
  border-radius: 2px;
  background: var(--held);
}

.in-use::before { background: #2b8f7f }

.memory-chart { position: relative; height: 84px; min-width: 0 }

path { fill: none; vector-effect: non-scaling-stroke }
.unseen-area { fill: var(--held) }
.in-use-area { fill: #2b8f7f }
.total-line { stroke: #b4c2d9 }
.trial-line { stroke: #ffe08a }
.fixes-line { stroke: var(--fixed); stroke-width: 1.5 }

.keys {
  position: absolute;
  top: 0;
  right: 6px;
  display: flex;
  flex-wrap: wrap;
  justify-content: end;
  gap: 0 12px;
  font-size: 11px;
  pointer-events: none;
}

.trial-key { color: #ffe08a }
.fixes-key { color: var(--fixed) }

.budget-line { stroke: #ff8f8f; stroke-dasharray: 2 4 }

.budget {
  position: absolute;
  left: 6px;
  color: #ff8f8f;
  font-size: 11px;
  line-height: 1.3;
  pointer-events: none;
}

@media (width < 600px) {
  .memory-readout { padding: 0 8px; font-size: 11px }
  .memory-readout strong { font-size: 1.1rem }
}
