main {
  display: grid;
  flex: 1;
  grid-template: minmax(240px, 1fr) 8px minmax(0, var(--findings-height)) / minmax(0, 1fr);
  min-height: 0;
}

.route, .findings { display: grid; grid-template-rows: minmax(0, 1fr); gap: 8px; min-height: 0 }
.route { grid-template-columns: minmax(0, 1fr) var(--side-width) }
.findings { grid-template-columns: minmax(0, 1.04fr) minmax(0, 1fr) var(--side-width) }

.side { display: grid; grid-template: minmax(0, 4fr) minmax(0, 5fr) / minmax(0, 1fr); gap: 8px }

.divider { background: linear-gradient(var(--held) 0 0) center / 44px 3px no-repeat; cursor: row-resize }
.divider:hover, .divider:focus-visible { background-image: linear-gradient(var(--loading) 0 0) }
