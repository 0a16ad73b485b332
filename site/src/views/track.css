.track {
  display: block;
  width: 100%;
  height: 100%;
  min-width: 0;
  user-select: none;
  touch-action: pan-y;
}

.scrub { cursor: ew-resize }

.playhead {
  stroke: var(--ink);
  stroke-width: 1.5;
  vector-effect: non-scaling-stroke;
  pointer-events: none;
}
