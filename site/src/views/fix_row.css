.fix { display: flex; flex-wrap: wrap; align-items: center; gap: 2px 4px; margin: 0; padding: 2px 0 }

.fix :global(:is(input, select)) {
  height: 26px;
  min-height: 0;
  padding-block: 0;
  padding-left: 6px;
  font-size: 12px;
}

.target-field { position: relative; flex: 1 1 70px; width: 0 }
.target-field :global(.target) { display: block; width: 100% }
.target-field:not(.searching) :global(.target) { color: transparent }

.target-label { position: absolute; inset: 0 7px; line-height: 26px; pointer-events: none }
.searching .target-label { color: var(--faint-ink) }
.absent :not(:focus-within) > .target-label { color: var(--faint-ink); text-decoration: line-through }

select { width: 134px; padding-right: 20px }

.amount, .skips { color: var(--faint-ink); white-space: nowrap }
.amount input { display: inline-block; width: 58px; margin-right: 3px; padding-right: 6px; text-align: right }
.amount { width: 80px }
.fit { width: 92px; padding-inline: 0; font-size: 12px }

/* This takes the place of both, so that the fixes line up. */
.skips { width: 176px }

/* A remark has a line of its own, under the controls. */
.remark { flex-basis: 100%; order: 1; margin: 0; color: #ff9f7a }

.fix :global(.targets) { width: min(380px, 90vw) }
.fix :global(.targets [role=listbox]) { max-height: 280px; overflow-y: auto }

.fix :global(.targets [role=option]) {
  display: flex;
  gap: 12px;
  min-width: 0;
  min-height: 24px;
  font-size: 12px;
}

.target-name { flex: 1; min-width: 0 }
.target-count, .left-out { color: var(--faint-ink); white-space: nowrap }
.left-out { margin: 2px 8px }

@media (width < 600px) {
  .fix { padding-block: 5px }
  .target-field { flex-basis: 100% }
  select { flex: 1 1 90px; width: 0 }
}
