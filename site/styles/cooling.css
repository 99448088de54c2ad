/* The cooling curve, its controls, and the steps below it. */
.player { display: flex; align-items: center; gap: 6px; padding-inline: 11px 14px }
.player button { flex: none }
.player input { flex: 1; min-width: 0; margin-inline-start: 4px }

#curve { cursor: ew-resize; touch-action: pan-y }
.curve { fill: none; stroke: var(--ink); stroke-linejoin: round; stroke-linecap: round }
.curve.ahead { stroke-opacity: 0.4; stroke-width: 2 }
.curve.behind { stroke-width: 3 }
.curve.kept { stroke: var(--kept); stroke-width: 1.8 }
.swatch { width: 14px; height: 3px; border-radius: 2px; background: var(--kept) }
.kept-0 { --kept: light-dark(#0f8f8a, #4fd1c9) }
.kept-1 { --kept: light-dark(#d9482b, #ff8a6e) }
.kept-2 { --kept: light-dark(#6a54d1, #ab9cff) }
.kept-3 { --kept: light-dark(#7f8c12, #c5d44a) }
.pause { stroke: var(--liquid); stroke-opacity: 0.45; stroke-width: 10; stroke-linecap: round }
.guide { stroke: var(--ink); stroke-opacity: 0.45; stroke-dasharray: 1 3 }
.feature { fill: var(--paper); stroke: var(--ink); stroke-width: 1.5 }
svg .feature-name { font-weight: 600 }
svg .figure-title { font: 700 15px var(--font-heading); text-anchor: middle }

.timeline {
  margin-top: 8px;

  header {
    display: flex;
    flex-wrap: wrap;
    align-items: center;
    justify-content: space-between;
    gap: 4px 12px;
    margin-bottom: 8px;
  }
  header .row { --gap: 2px; outline: none }
  h2 { margin: 0; font-size: 1.1rem }
  ol {
    display: grid;
    grid-template-columns: repeat(auto-fit, minmax(170px, 1fr));
    gap: 8px;
    margin: 0;
    padding: 0;
    list-style: none;
  }
  li { display: grid; margin: 0 }

  li button {
    display: grid;
    align-content: start;
    justify-content: stretch;
    gap: 1px;
    padding: 8px 12px 10px;
    border-top: 3px solid var(--border);
    border-radius: 2px 2px 8px 8px;
    background: var(--desk);
    text-align: start;
    white-space: normal;
  }

  li button:hover { border-color: var(--muted-foreground) }
  li button[aria-current="step"] {
    border-color: var(--primary);
    background: color-mix(in oklab, var(--liquid) 16%, var(--paper));
  }
  b { color: var(--primary-text); font-variant-numeric: tabular-nums }
  span { color: var(--muted-foreground); font-size: 0.85rem; line-height: 1.35 }
}

@media screen and (max-width: 740px) {
  .player { padding: 8px 4px }
  .timeline ol { grid-template-columns: 1fr }
}
