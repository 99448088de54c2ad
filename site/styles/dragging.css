/* The handles, and what shows when a drag is stopped. */

/* A finger scrolls, unless the board's touchmove handler stops it. A touch's moves go to the element
   that it started on, so that mustn't be one that a drag can take away, such as a tie line's end. */
.board { touch-action: pan-y }
.board > :not([role="slider"]) { pointer-events: none }

@media (pointer: coarse) {
  .mouse-only { display: none }
}

.cursor-aim { cursor: crosshair }
.cursor-upright { cursor: ns-resize }
.cursor-sideways { cursor: ew-resize }
.cursor-free { cursor: move }

.handle {
  fill: var(--paper);
  stroke: var(--ink);
  stroke-width: 2;
  outline: none;
  transition: r 0.1s;

  &.bend { stroke-width: 1.3 }
  &.active, &:focus-visible { r: 8px; fill: var(--primary) }
}

.collision { fill: none; stroke: var(--alarm); stroke-width: 3.5; stroke-linecap: round }
.tether { stroke: var(--alarm); stroke-width: 1.5; stroke-dasharray: 2 4; stroke-linecap: round }

/* Its height is fixed, so that a message never moves the diagram under the pointer. */
.notice {
  position: relative;
  height: 2.6rem;

  p {
    position: absolute;
    inset: auto 0 0;
    display: flex;
    align-items: center;
    gap: 8px;
    min-height: 100%;
    margin: 0;
    padding: 2px 12px;
    border-radius: 8px;
    line-height: 1.25;
    pointer-events: none;
  }

  .hint { background: var(--desk); color: var(--muted-foreground) }
  .hint strong { color: var(--ink) }
  .stopped { background: color-mix(in oklab, var(--alarm) 12%, var(--paper)) }
  .stopped strong, .stopped :is(svg) { flex: none; color: var(--alarm) }
}

@media screen and (max-width: 740px) {
  .notice { height: 3.6rem; font-size: 0.8rem }
}
