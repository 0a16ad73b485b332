#lifelines {
  flex: 1;
  min-height: 0;
  margin: 0;
  padding: 0;
  overflow-y: auto;
  background: var(--well);
  list-style: none;
  scrollbar-gutter: stable;
  scrollbar-width: thin;
}

li { display: grid; grid-template: 20px / var(--name-width) minmax(0, 1fr); margin: 0 }
li:hover, .involved { background: #ffffff0d }
li.chosen { background: #5cc8ff1f; box-shadow: inset 3px 0 var(--primary) }

.name {
  display: flex;
  align-items: center;
  justify-content: space-between;
  gap: 6px;
  min-width: 0;
  padding: 0 8px 0 12px;
  border-right: 1px solid var(--rule);
  border-radius: 0;
  font-size: 12px;
  white-space: nowrap;
}

.name small { color: var(--faint-ink); font-size: 10.5px }

path { fill: none; stroke-width: 7; vector-effect: non-scaling-stroke }
.queued { stroke: var(--queued); stroke-width: 2 }
.loading { stroke: var(--loading) }
.ready { stroke: var(--held) }
.blocked { stroke: #6f83a6; stroke-dasharray: 2 2 }
.seen { stroke: var(--seen); stroke-width: 3 }
.missing { stroke: var(--cause); stroke-width: 9 }

.no-rows { flex: 99; margin: 0; padding: 24px; background: var(--well); text-align: center }

input[type=search] {
  flex: 0 1 9.5rem;
  width: 9.5rem;
  min-height: 0;
  height: 28px;
  font-size: 12.5px;
}

.legend {
  display: flex;
  flex-wrap: wrap;
  gap: 0 14px;
  margin: 0;
  padding: 4px 12px;
  border-top: 1px solid var(--rule);
  color: var(--faint-ink);
  font-size: 11.5px;
}

.legend span { display: inline-flex; align-items: center; gap: 5px }
.legend svg { width: 18px; height: 10px }
.legend .hint { margin-left: auto }

@media (hover: none) {
  .legend .hint { display: none }
}

@media (width < 600px) {
  .name { padding-inline: 8px 4px; font-size: 11.5px }
  .name small { display: none }
  input[type=search] { flex: 1 1 4rem; width: 4rem }
}
