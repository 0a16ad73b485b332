.guide {
  width: min(50rem, calc(100vw - 20px));
  max-width: none;
  background: var(--panel);
  line-height: 1.45;
}

header { display: flex; align-items: center; justify-content: space-between }
h2 { margin: 0 }

.verdicts { display: grid; grid-template-columns: auto 1fr; gap: 4px 18px }
.verdicts > * { margin: 0 }

.guide :global(dl.shortcuts) {
  display: grid;
  grid-template-columns: repeat(auto-fill, minmax(13rem, 1fr));
  gap: 0 28px;
}

@media (width < 560px) {
  .verdicts { grid-template-columns: 1fr }
}
