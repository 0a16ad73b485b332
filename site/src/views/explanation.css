h2 { flex: 1 1 auto }
header > button { height: 24px; min-height: 0; align-self: center }

.advice {
  padding: 5px 10px;
  border-left: 3px solid var(--seen);
  border-radius: 3px;
  background: #4fd6b814;
}

.advice strong { color: var(--seen) }
