.cause-counts { display: flex; gap: 6px; padding: 8px 10px 4px }

.cause-counts button {
  display: flex;
  flex: 1 1 auto;
  flex-wrap: wrap;
  align-items: center;
  justify-content: center;
  gap: 0 5px;
  padding: 2px 4px;
  border: 1px solid color-mix(in srgb, var(--cause) 28%, transparent);
  border-radius: 7px;
  background: color-mix(in srgb, var(--cause) 8%, transparent);
  color: var(--cause);
  font-size: 11.5px;
}

.cause-counts button:hover { border-color: var(--cause) }
.cause-counts button[aria-pressed=true] { background: var(--cause); color: var(--page) }
.cause-counts strong { font-size: 1.1rem }

/* The table gives its spare room to its last column, but here it's the names that need it. */
.arrivals :global(table) { min-width: 0 }
.arrivals :global(th:nth-child(2)) { width: auto }
.arrivals :global(th:last-child) { width: 96px }

@media (width < 600px) {
  .arrivals :global(:is(th, td):nth-child(4)) { display: none }
}
