.late-steps { display: flex; align-items: center; padding: 0 4px 0 12px; font-size: 12px }
.late-steps span { flex: 1 }
.late-steps button { width: 26px; height: 24px; min-height: 0 }

.late-strip { height: 24px; cursor: pointer }

path { stroke: var(--cause); stroke-width: 4 }
