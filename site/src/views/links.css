.asset-link { min-width: 0; overflow-wrap: anywhere; font: inherit; text-align: left }
.asset-link:hover { color: var(--primary-text); text-decoration: underline }
