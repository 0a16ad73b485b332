.plan { background: var(--well) }
.plan > :global(:first-child) { flex: 1; min-height: 0 }
svg { display: block; width: 100%; cursor: crosshair }

path, circle {
  fill: none;
  stroke-linecap: round;
  stroke-linejoin: round;
  vector-effect: non-scaling-stroke;
}

.absent { stroke: #313d54 }
.queued { stroke: var(--queued) }
.loading { fill: var(--loading) }
.blocked { stroke: #6f83a6; fill: #6f83a644 }
.ready { fill: var(--held) }
.seen { fill: #2b8f7f }
.missing { fill: var(--cause) }

.route { stroke: #3a4860; stroke-width: 1.5 }
.route.shown { stroke: #9fb0cb }
.dots { stroke: var(--cause); stroke-width: 4 }

.cone { fill: #ffffff1c }
.arrow { fill: white; stroke: var(--well) }
.ring { stroke: var(--primary); stroke-width: 1.5 }

.shortfall { stroke: var(--seen); stroke-width: 3 }
.asked { stroke: var(--loading); stroke-width: 8 }
.due { stroke: var(--seen); stroke-width: 8 }

.plan :global(button) { width: 24px; height: 24px; min-width: 0; min-height: 0; padding: 4px }

.scale-bar { stroke: var(--faint-ink) }
text { fill: var(--faint-ink); font-size: 12px }

.key {
  display: flex;
  gap: 12px;
  margin: 0;
  padding: 4px 10px;
  border-top: 1px solid var(--rule);
  background: var(--panel);
  color: var(--faint-ink);
  font-size: 11.5px;
  white-space: nowrap;
}

.key span::before { content: "● " }
.key .camera-key::before { content: "➤ "; color: white }
.asked-key::before { color: var(--loading) }
.due-key::before { color: var(--seen) }
