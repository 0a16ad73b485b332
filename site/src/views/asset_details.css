h2 { overflow-wrap: anywhere }

.phase { color: var(--faint-ink) }
.phase-loading { color: var(--loading) }
.phase-ready { color: var(--seen) }
