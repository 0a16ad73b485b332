.timeline { --name-width: clamp(196px, 15vw, 320px); height: 100% }

.toolbar { display: flex; flex-wrap: wrap; align-items: center; gap: 4px 8px; padding: 6px 10px }
.cluster { display: flex; align-items: center; gap: 2px }

/* The gutter keeps these tracks as wide as the lifelines, which have a scroll bar beside them. */
.axis {
  display: grid;
  flex: none;
  grid-template-columns: var(--name-width) minmax(0, 1fr);
  overflow: hidden;
  border-block: 1px solid var(--rule);
  scrollbar-gutter: stable;
  scrollbar-width: thin;
}

.ruler { position: relative; height: 20px; overflow: hidden }

.ruler span {
  position: absolute;
  top: 2px;
  padding-left: 4px;
  color: var(--faint-ink);
  font-size: 11px;
  white-space: nowrap;
  pointer-events: none;
}

.ticks { stroke: var(--held); vector-effect: non-scaling-stroke }

@media (width < 600px) {
  .timeline { --name-width: 138px }

  /* Every other label is left out, so that they don't run together. */
  .ruler span:nth-of-type(even) { display: none }
}
