/* The diagram and the cooling curve. The columns match the pictures' own widths, so that a
   temperature is at the same height in both. */
.figures {
  display: grid;
  grid-template: auto auto / minmax(0, 580fr) minmax(0, 270fr);
  grid-auto-flow: column;
  row-gap: 4px;

  > svg { display: block; width: 100%; overflow: visible; user-select: none }
}

@media screen and (max-width: 740px) {
  .figures { grid-template: none / minmax(0, 30rem); grid-auto-flow: row; justify-content: center }
}

/* A region with two phases is tinted between their colors. */
.region { fill: color-mix(in oklab, var(--tint) var(--strength), var(--paper)) }
.region.liquid { --tint: var(--liquid); --strength: 48% }
.region.solid-a { --tint: var(--solid-a); --strength: 46% }
.region.solid-b { --tint: var(--solid-b); --strength: 46% }
.region.slush-a { --tint: color-mix(in oklab, var(--solid-a) 68%, var(--liquid)); --strength: 22% }
.region.slush-b { --tint: color-mix(in oklab, var(--solid-b) 62%, var(--liquid)); --strength: 24% }
.region.two-solids { --tint: color-mix(in oklab, var(--solid-a), var(--solid-b)); --strength: 20% }
.region.slush-compound { --tint: color-mix(in oklab, var(--compound) 80%, var(--liquid)); --strength: 24% }
.region.left-solids { --tint: color-mix(in oklab, var(--solid-a), var(--compound)); --strength: 26% }
.region.right-solids { --tint: color-mix(in oklab, var(--solid-b) 65%, var(--compound)); --strength: 24% }

.grid { stroke: var(--ink); stroke-opacity: 0.07 }
.outline { fill: none; stroke: var(--ink); stroke-opacity: 0.55 }
.boundary { fill: none; stroke: var(--ink); stroke-width: 2; stroke-linecap: round }
.compound-line { stroke-width: 3; stroke-linecap: butt }
.leader { fill: none; stroke: var(--ink); stroke-width: 0.9 }
.leader-end { fill: var(--ink) }

svg text { fill: var(--ink); font-size: 12px; dominant-baseline: central; pointer-events: none }
svg .tick, svg .axis-title { fill: var(--muted-foreground); text-anchor: middle }
svg .substance { fill: var(--tone-text); font-size: 15px; font-weight: 700 }
svg .centered { text-anchor: middle }
svg .from-right, svg .tick.temperature { text-anchor: end }
svg .region-name { font: 700 18px var(--font-heading); text-anchor: middle }
svg .region-name.cramped { font-size: 14px }
