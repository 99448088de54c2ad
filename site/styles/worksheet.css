/* On paper, the worksheet takes the place of the workbench. */
.worksheet { display: none }

@media print {
  html, body { background: white }
  .page { padding: 0 }
  .page > :not(.worksheet) { display: none }

  .worksheet {
    display: block;
    background: white;
    color: var(--ink);
    font-size: 10.5pt;

    header { display: flex; align-items: baseline; justify-content: space-between; gap: 1em }
    header p { width: 6cm; margin: 0; border-bottom: 1px solid }
    h1, h2 { margin: 0 0 0.5em; font-size: 14pt }
    svg { display: block; width: 100%; max-width: 17cm; margin: 0.5em auto; overflow: visible }
    .masses { margin: 0 0 1em; text-align: center }
    .grid { stroke-opacity: 0.2 }
    .region { fill-opacity: 0.55 }
    li { break-inside: avoid; margin-bottom: 0.7em }
    .asked li { padding-bottom: 3em; border-bottom: 1px dotted gray }
    .key { break-before: page }
  }
}
