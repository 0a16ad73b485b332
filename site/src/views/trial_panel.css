.trial {
  display: flex;
  flex: 1;
  flex-direction: column;
  gap: 5px;
  min-height: 0;
  padding: 8px 14px;
  overflow-y: auto;
  font-size: 13px;
}

p { margin: 0 }
.quiet { font-size: 11.5px }
.empty { margin: auto; border: 0 }
.saved { color: var(--seen) }

/* The margins line the chart up with the middle of the slider's thumb. */
svg {
  flex: 1 1 0;
  width: calc(100% - 16px);
  min-height: 48px;
  margin: 0 8px -8px;
  border-radius: 4px;
  background: var(--well);
}

path { vector-effect: non-scaling-stroke }
.possible { fill: #222c3d; stroke: #56678a }
.reached { fill: #2b8f7f; stroke: var(--seen) }

input { flex: none; width: 100% }
.goals { display: flex; flex-wrap: wrap; gap: 6px }
