/* The page's frame. */
html, body { background: var(--desk) }

h2, h3 { font-family: var(--font-heading); font-weight: 700 }

.page { max-width: 1560px; margin-inline: auto; padding: 0 20px 24px }

.toolbar {
  display: flex;
  flex-wrap: wrap;
  align-items: center;
  justify-content: space-between;
  gap: 8px 24px;
  padding-block: 12px;

  h1 { font-size: 1.55rem; line-height: 1.15; font-weight: 700 }
  p { margin: 0 }
  .row { --gap: 4px }
}

.unsaved { margin: 0 0 12px }

.presets [role="menuitem"] { height: auto; padding-block: 6px }
.presets small { display: block; color: var(--muted-foreground) }

#own-diagrams {
  margin: 4px 0 0;
  padding: 8px 8px 4px;
  border-top: 1px solid var(--border);
  color: var(--muted-foreground);
  font-weight: 600;
}

.own-row { display: grid; grid-template-columns: minmax(0, 1fr) 44px }
.own-row > :last-child { justify-content: center }
.own-diagram { white-space: normal; overflow-wrap: anywhere }

.workbench {
  display: grid;
  grid-template-columns: minmax(0, 1fr) 370px;
  gap: 16px;
  align-items: start;
}

.stage, .panel {
  padding: 12px 16px 16px;
  border: 1px solid var(--border);
  border-radius: 14px;
  background: var(--paper);
}

/* The diagram stays in sight while the questions scroll. */
.stage { position: sticky; top: 8px }

@media screen and (max-width: 1080px) {
  .stage { position: static }
  .workbench { grid-template-columns: minmax(0, 1fr) }
}

@media screen and (max-width: 740px) {
  .page { padding-inline: 8px }
  .stage, .panel { padding-inline: 8px }
}

.panel { padding-top: 4px }
.panel [role="tabpanel"] { margin: 0; padding: 12px 0 0 }

.numbers { display: grid; gap: 12px; justify-items: stretch }
.numbers p { margin: 0 }
.numbers > button { justify-self: start }
.formula { padding: 8px 10px; border-radius: 8px; background: var(--desk); overflow-wrap: anywhere }
.formula strong { font-size: 1.1rem }

dialog.help { width: min(38rem, 100vw - 24px); max-width: none }
.help > dl:not(.shortcuts) { display: grid; grid-template-columns: auto 1fr; gap: 6px 16px }
.help > dl:not(.shortcuts) dt { color: var(--ink); font-weight: 700 }
.help dd { margin: 0 }
