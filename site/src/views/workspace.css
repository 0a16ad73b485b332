main {
  display: grid;
  flex: 1;
  grid-template: minmax(240px, 1fr) 8px minmax(0, var(--findings-height)) / minmax(0, 1fr);
  min-height: 0;
}

.route, .findings { display: grid; grid-template-rows: minmax(0, 1fr); gap: 8px; min-height: 0 }
.route { grid-template-columns: minmax(0, 1fr) var(--side-width) }
.findings { grid-template-columns: minmax(0, 1.04fr) minmax(0, 1fr) var(--side-width) }

.side { display: grid; grid-template: minmax(0, 4fr) minmax(0, 5fr) / minmax(0, 1fr); gap: 8px }

.divider {
  background: linear-gradient(var(--held) 0 0) center / 44px 3px no-repeat;
  cursor: row-resize;
}

.divider:hover, .divider:focus-visible { background-image: linear-gradient(var(--loading) 0 0) }

/* Without room for everything at once, the page scrolls and each panel has a height of its own. */
@media (width < 1200px) {
  main { display: flex; flex-direction: column; gap: 8px }
  .divider { display: none }
  .route { grid-template: 480px 240px / minmax(0, 1fr) }
  .side { grid-template: minmax(0, 1fr) / repeat(2, minmax(0, 1fr)) }
  .findings { grid-template: 380px 260px / repeat(2, minmax(0, 1fr)) }
  .findings > :global(:last-child) { grid-column: 1 / -1 }
}

@media (width < 960px) {
  .findings { grid-template: 360px auto 280px / minmax(0, 1fr) }
}

@media (width < 600px) {
  .route { grid-template-rows: 520px auto }
  .side { grid-template: 200px 260px / minmax(0, 1fr) }
}
