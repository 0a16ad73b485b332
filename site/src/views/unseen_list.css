header { padding: 10px 10px 0 }
h2 span { font-size: 12px; font-weight: normal }
header p { margin: 0; font-size: 12px }

/* The table gives its spare room to its last column, but here it's the names that need it. */
.unseen :global(table) { min-width: 0 }
.unseen :global(th:first-child) { width: auto }
.unseen :global(th:last-child) { width: 84px }
