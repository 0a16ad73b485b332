.replays {
  display: grid;
  grid-template-columns: auto minmax(0, 1fr) auto;
  align-items: center;
  column-gap: 10px;
  font-size: 12px;
}

svg { width: 100%; height: 18px; overflow: visible }
path { vector-effect: non-scaling-stroke }
.overdue { stroke: var(--cause); stroke-width: 15; stroke-opacity: 0.25 }
.queued { stroke: var(--queued); stroke-width: 2 }
.loading { stroke: var(--loading); stroke-width: 8 }
.needed { stroke: var(--ink); stroke-width: 1.5 }

.outcome { color: var(--seen); text-align: right }
.outcome.late { color: var(--cause) }

.axis { grid-column: 2; line-height: 1.1 }

.axis span {
  display: inline-block;
  position: relative;
  left: var(--at);
  translate: -50%;
  font-size: 10.5px;
}
