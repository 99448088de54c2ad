/* The sample on the diagram, and the panel that describes it. */
.isopleth { stroke: var(--ink); stroke-opacity: 0.5; stroke-dasharray: 5 4 }
.tie-line { stroke: var(--tie); stroke-width: 3; stroke-linecap: round }
.tie-end { fill: var(--tone); stroke: var(--ink); stroke-width: 1.2 }

.sample {
  fill: var(--ink);
  stroke: var(--paper);
  stroke-width: 2;
  outline: none;

  &:focus-visible { r: 9px; stroke: var(--primary) }
}

.readout {
  display: grid;
  grid-template-columns: minmax(0, 1fr);
  gap: 10px;
  max-width: 30rem;
  margin-inline: auto;
}
.readout p, .readout h2 { margin: 0 }
.readout hgroup { display: flex; flex-wrap: wrap; align-items: baseline; gap: 0 12px }
.readout h2 { font-size: 1.5rem }
.field-pair { display: grid; grid-template-columns: 1fr 1fr; gap: 10px; align-items: end }
.field-pair :is(label, .input, input) { min-width: 0 }
.field-pair input { width: 100%; font-variant-numeric: tabular-nums }
.unit { color: var(--muted-foreground); white-space: nowrap }

/* A unit can have a long name in it, and then it's the unit that is cut short. */
.field-pair .input { flex-wrap: nowrap }
.field-pair .input input { flex: 1 0 8ch; width: 8ch }
.field-pair .unit { flex: 0 1 auto; min-width: 0; overflow: hidden; text-overflow: ellipsis }

/* The sample's three fields share a row, unless a long name needs the room. */
.sample-fields { display: flex; flex-wrap: wrap; gap: 10px 6px }
.sample-fields label { flex: 1 1 auto }
.sample-fields .input { gap: 0 }
.sample-fields .input input { flex-basis: 7ch; width: 7ch }
.sample-fields label:last-child input { flex-basis: 8ch; width: 8ch }
.complaint { color: var(--alarm) }

.microscope { margin: 0 }
.microscope svg { display: block; width: 100%; border-radius: 10px }
.microscope figcaption { margin-top: 4px; color: var(--muted-foreground); font-size: 0.85rem }
.melt { fill: color-mix(in oklab, var(--liquid) 75%, var(--paper)) }
.crystal { fill: var(--tone) }
.crystal.tone-a { fill: color-mix(in oklab, var(--tone) 55%, white) }
.crystal.tone-compound { fill: color-mix(in oklab, var(--tone) 62%, black) }
.edged { stroke: var(--ink); stroke-opacity: 0.5; stroke-width: 0.6; stroke-linejoin: round }

.lever { display: block; width: 100%; max-width: 380px; margin-inline: auto; overflow: visible }
.beam { stroke: var(--ink); stroke-width: 3; stroke-linecap: round }
.pivot { fill: var(--ink) }
.weight { fill: color-mix(in oklab, var(--tone) 55%, var(--paper)); stroke: var(--tone) }
svg .weight-name { font: 700 14px var(--font-heading) }
svg .end-label { fill: var(--tone-text); font-weight: 600 }
svg .pivot-label { font-weight: 600 }
.working {
  min-height: 2lh;
  font-size: 0.85rem;
  text-align: center;
  font-variant-numeric: tabular-nums;
}

.ledger :is(td, th) { height: auto; padding: 5px 6px; white-space: nowrap }
.ledger :is(th, td:first-child) { white-space: normal; overflow-wrap: anywhere }
.ledger :is(th, td):first-child { min-width: 4.5em }
.ledger { margin-inline: 0; --row-background: var(--paper) }
.ledger tr:last-child td { font-weight: 700 }
.balance { color: var(--muted-foreground); font-size: 0.85rem }
