.camera-view { position: relative }
svg { display: block; width: 100%; height: 100% }

path { fill: none; stroke-linejoin: round }
.grid { stroke: #8fa6d01f; stroke-width: 0.7 }
.trail { stroke: #9fb0cb77; stroke-width: 1.5 }

.wall {
  --paint: #16343c;
  fill: color-mix(in srgb, var(--paint), #4d6288 var(--haze));
  stroke: #0b0f1655;
  stroke-width: 0.6;
}

.wall.lit { --paint: #2f8078 }
.floors { stroke: #c9fff224; stroke-width: 0.8 }
.solid.chosen .wall { stroke: var(--primary); stroke-width: 1.5 }

.ghost {
  fill: var(--cause);
  fill-opacity: 0.12;
  stroke: var(--cause);
  stroke-width: 1.2;
  stroke-dasharray: 4 3;
}

.ghost.chosen { stroke-width: 2 }

.caption {
  position: absolute;
  bottom: 6px;
  left: 6px;
  max-width: calc(100% - 12px);
  margin: 0;
  padding: 1px 8px;
  border-radius: 5px;
  background: #0b0f16c0;
  font-size: 12px;
  white-space: nowrap;
}
