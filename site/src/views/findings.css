header {
  display: flex;
  flex-wrap: wrap;
  align-items: center;
  gap: 0 6px;
  padding: 0 6px 0 12px;
  border-bottom: 1px solid var(--rule);
}

header :global([role=tablist]) { flex: 1 0 auto; margin: 0; border: 0; box-shadow: none }
header :global([role=tab]) { height: 34px; min-height: 0; padding-block: 0 }

label {
  display: flex;
  align-items: center;
  gap: 6px;
  color: var(--faint-ink);
  font-size: 12px;
  font-weight: normal;
  white-space: nowrap;
}

select { width: auto; height: 26px; min-height: 0; padding-block: 0; font-size: 12px }

.unrecorded { display: block; margin: 8px 10px 0; padding: 4px 8px; font-size: 12px }

.contents { display: flex; flex: 1; flex-direction: column; min-height: 0; margin: 0; padding: 0 }

@media (width < 600px) {
  header :global([role=tablist]) { gap: 10px }
  header :global([role=tab]) { font-size: 12px }
}
