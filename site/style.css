@import "stet/look";

@palette { color: #5cc8ff; gray: cool }

:root {
  --font-size: 14px;
  --spacing: 3.5px;
  --radius: 7px;

  --page: #0b0f16;
  --panel: #121823;
  --well: #0d121b;
  --rule: #232c3b;
  --ink: #e6ebf4;
  --faint-ink: #96a3b8;

  /* What an asset is doing. These are cool, so that the warm colors of the causes stand out. */
  --queued: #8391a8;
  --loading: #4d9fff;
  --held: #3a4860;
  --seen: #4fd6b8;

  background: var(--page);
}

body { background: var(--page); color: var(--ink); font-variant-numeric: tabular-nums }

.cause-late_request { --cause: #ff6f6f }
.cause-queue { --cause: #ffc043 }
.cause-early_drop { --cause: #cf97ff }
.cause-unfinished { --cause: #e6ebf4 }

.panel {
  display: flex;
  flex-direction: column;
  min-width: 0;
  min-height: 0;
  overflow: hidden;
  border: 1px solid var(--rule);
  border-radius: 10px;
  background: var(--panel);
}

.panel h2 { margin: 0; font-size: 1rem }

.quiet { color: var(--faint-ink) }

.app { display: flex; flex-direction: column; gap: 8px; height: 100dvh; min-height: 680px; padding: 10px; background: var(--page) }
