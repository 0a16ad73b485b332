.plan { background: var(--well) }

/* The buttons have a strip of their own, since the whole plan can't slide out from under them. */
.drawing { position: relative; flex: 1; min-height: 0; padding-right: 30px; container-type: size }
.drawing > :global(.zoomable) { position: static; height: 100% }
.drawing :global(.zoomable-buttons) { right: 3px; bottom: 3px; flex-direction: column }

/* The zoom's middle is a share of the picture, so the picture has to have the sheet's own shape. */
.drawing :global(:has(> .world)), svg { width: min(100cqw, 100cqh * 400 / 240) }
.drawing :global(:has(> .world)) { margin-inline: auto }
svg { display: block; cursor: crosshair }

/* The zoom enlarges even a stroke that doesn't scale, so each is made that much thinner. */
path, circle {
  fill: none;
  stroke-width: calc(var(--pen, 1px) / var(--zoom, 1));
  stroke-linecap: round;
  stroke-linejoin: round;
  vector-effect: non-scaling-stroke;
}

.absent { stroke: #313d54 }
.queued { stroke: var(--queued) }
.loading { fill: var(--loading) }
.blocked { stroke: #6f83a6; fill: #6f83a644 }
.ready { fill: var(--held) }
.seen { fill: #2b8f7f }
.missing { fill: var(--cause) }

.route { stroke: #3a4860; --pen: 1.5px }
.route.shown { stroke: #9fb0cb }
.dots { stroke: var(--cause); --pen: 4px }

.cone { fill: #ffffff1c }
.arrow { fill: white; stroke: var(--well) }
.ring { stroke: var(--primary); --pen: 1.5px }

.shortfall { stroke: var(--seen); --pen: 3px }

/* One is smaller and on top, so that both show even when they're at one spot. */
.due { stroke: var(--seen); --pen: 10px }
.asked { stroke: var(--loading); --pen: 6px }

.plan :global(button) { width: 24px; height: 24px; min-width: 0; min-height: 0; padding: 4px }

.scale { position: absolute; top: 0; left: 0; pointer-events: none }
.scale-bar { stroke: var(--faint-ink) }
text { fill: var(--faint-ink); stroke: var(--well); stroke-width: 3; paint-order: stroke; font-size: 12px }

.key {
  display: flex;
  gap: 12px;
  margin: 0;
  padding: 4px 10px;
  border-top: 1px solid var(--rule);
  background: var(--panel);
  color: var(--faint-ink);
  font-size: 11.5px;
  white-space: nowrap;
}

.key span::before { content: "● " }
.key .camera-key::before { content: "➤ "; color: white }
.asked-key::before { color: var(--loading) }
.due-key::before { color: var(--seen) }
