@import "stet/look";

@palette { color: #5cc8ff; gray: cool }

:root {
  --font-size: 14px;
  --spacing: 3.5px;
  --radius: 7px;
  --side-width: clamp(300px, 25vw, 460px);

  --page: #0b0f16;
  --panel: #121823;
  --well: #0d121b;
  --rule: #232c3b;
  --ink: #e6ebf4;
  --faint-ink: #96a3b8;

  /* What an asset is doing. These are cool, so that the warm colors of the causes stand out. */
  --queued: #8391a8;
  --loading: #4d9fff;
  --held: #3a4860;
  --seen: #4fd6b8;

  /* The memory total with the fixes. */
  --fixed: #b8f56a;

  background: var(--page);
}

/* The look's controls and tables take the panels' colors. */
:root:has(.dark), .dark {
  --background: var(--panel);
  --card: var(--panel);
  --muted: #1c2534;
  --secondary: #1c2534;
  --accent: #232c3b;
  --border: var(--rule);
}

body { background: var(--page); color: var(--ink); font-variant-numeric: tabular-nums }

.cause-late_request { --cause: #ff6f6f }
.cause-queue { --cause: #ffc043 }
.cause-early_drop { --cause: #cf97ff }
.cause-unfinished { --cause: #e6ebf4 }

.panel {
  display: flex;
  flex-direction: column;
  min-width: 0;
  min-height: 0;
  overflow: hidden;
  border: 1px solid var(--rule);
  border-radius: 10px;
  background: var(--panel);
}

.panel h2 { margin: 0; font-size: 1rem }

.quiet { color: var(--faint-ink) }

.app {
  display: flex;
  flex-direction: column;
  gap: 8px;
  height: 100dvh;
  min-height: 680px;
  padding: 10px;
  background: var(--page);
}

.cause { color: var(--cause); white-space: nowrap }

.cause svg {
  display: inline;
  width: 1.1em;
  height: 1.1em;
  margin-right: 4px;
  vertical-align: -0.18em;
}

/* A data table that fills what's left of its panel. */
.panel .compact {
  flex: 1;
  margin: 0;
  padding: 0;
  min-height: 0;
  border: 0;
  border-radius: 0;
  font-size: 12px;
  scrollbar-width: thin;
}

.panel .compact :is(th, td) { height: 24px; padding: 0 7px; font-size: inherit }
.panel .compact .row-link { display: block; max-width: 100% }

/* The inspector's articles, and their short lists. */
.inspector article {
  display: grid;
  grid-template-columns: minmax(0, 1fr);
  align-content: start;
  gap: 8px;
  padding: 10px 14px;
  overflow-y: auto;
  font-size: 13px;
  line-height: 1.4;
  scrollbar-width: thin;
}

.inspector header {
  display: flex;
  flex-wrap: wrap;
  align-items: baseline;
  justify-content: space-between;
  gap: 0 12px;
}

.inspector p { margin: 0; overflow-wrap: anywhere }

.inspector h3 {
  margin: 2px 0 -6px;
  color: var(--faint-ink);
  font-size: 11px;
  letter-spacing: 0.05em;
  text-transform: uppercase;
}

.inspector .empty { margin: auto; border: 0 }

.lines { margin: 0; padding: 0; list-style: none; font-size: 12px }
.lines li { display: flex; align-items: baseline; gap: 10px; margin: 0; padding: 1px 0 }
.lines li > :first-child { flex: 0 1 auto; min-width: 0; margin-right: auto }
.lines li > :not(:first-child) { white-space: nowrap }

.wasted { color: #ff9f7a }

@media (width < 1200px) {
  .app { height: auto; min-height: 100dvh }
}
