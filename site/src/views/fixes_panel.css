.result { padding: 5px 12px; border-bottom: 1px solid var(--rule); font-size: 12px; line-height: 1.5 }
p { margin: 0 }
.cured { color: var(--seen) }
.at-playhead strong { color: var(--fixed) }
.given-less { color: #ff9f7a; line-height: 1.25 }

/* The result stays in sight while the fixes scroll. */
.fixes {
  display: flex;
  flex: 1;
  flex-direction: column;
  min-height: 0;
  overflow-y: auto;
  font-size: 12px;
  scrollbar-width: thin;
}

ul { margin: 0; padding: 3px 6px 0 12px; list-style: none; outline: 0 }

.buttons { display: flex; flex-wrap: wrap; align-items: center; gap: 2px 6px; padding: 2px 12px 4px }
.buttons button { flex: none }
.buttons p { flex: 1 1 200px; font-size: 11.5px; line-height: 1.2 }

.none-left { padding: 4px 12px; border-top: 1px solid var(--rule); color: var(--seen); font-weight: 600 }

.fixes > :global(.compact.left) { flex: 1 0 120px }

/* The table gives its spare room to its last column, but here it's the names that need it. */
.left :global(table) { min-width: 0 }
.left :global(th:nth-child(2)) { width: auto }
.left :global(th:last-child) { width: 112px }
