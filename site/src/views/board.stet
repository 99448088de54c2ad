// The diagram on the page, with its handles.
import icons { Icon }
import ../drawing/frame { Point, polyline }
import ../drawing/grips { Grip }
import ../rules/diagram { Fault }
import ../rules/wording { fault_text }
import ../state/bench
import ../state/dragging
import ../state/keyboard
import ../state/layout
import ./chart { Chart, RegionNames }
import ./grip_words
import ./marker { Marker, marker_room }

pub view Board() {
  live frame = layout.plot.frame

  <svg
    id="diagram"
    class="board cursor-{cursor(dragging.active)}"
    viewBox="0 0 {@frame.width} {@frame.height}"
    role="group"
    aria-label="Melting diagram"
    on.pointerdown={dragging.press(event)}
    on.pointermove={dragging.move(event)}
    on.pointerup={dragging.release(event)}
    on.pointercancel={dragging.interrupt()}
    on.pointerleave={dragging.leave()}
    on.touchmove={if dragging.is_holding { event.prevent_default() }}
  >
    <Chart system={bench.system} plot={layout.plot}/>
    if layout.shows_names {
      <RegionNames system={bench.system} plot={layout.plot} marker={marker_room()}/>
    }
    if bench.stopped_by is some(fault) { <Collision fault={fault}/> }
    for grip in grips.handles(layout.plot) key grip { <Handle grip={grip}/> }
    <Marker/>
  </svg>
}

table cursor(grip: Grip?) -> Literal {
  none => "aim"
  some(:melting_point(_)) or some(:eutectic_line(_)) => "upright"
  some(:limit(_)) or some(:cold_limit(_)) or some(:compound_line) => "sideways"
  else => "free"
}

view Handle(grip: Grip) {
  live at = grip.position(layout.plot)

  <circle
    class="handle"
    class.bend={grip is :bend(_, _)}
    class.active={dragging.active == grip}
    cx={@at.x}
    cy={@at.y}
    r={if grip is :bend(_, _) { 4 } else { 6 }}
    tabindex="0"
    role="slider"
    aria-label={grip_words.name(bench.system, grip)}
    aria-valuetext={grip_words.value(bench.system, grip)}
    on.keydown={keyboard.nudge(grip, event)}
    on.focus={keyboard.focus(grip)}
    on.blur={keyboard.focus(none)}
  />
}

// Marks the lines that a stopped drag would have crossed, and how far beyond them the pointer is.
view Collision(fault: Fault) {
  for i, path in layout.plot.lines_in(fault) key i { <path class="collision" d={path}/> }
  if dragging.active is some(grip) and dragging.dragged_to is some(pointer) {
    <path class="tether" d={polyline([grip.position(layout.plot), pointer])}/>
  }
}

// The line above the diagram, which says what can be done, or why a drag was stopped.
pub view Notice() {
  // The pointer's grip comes first, since the focus stays where it was left.
  live explained = [dragging.active, keyboard.focused]
    .filter_map(it => it)
    .first_where(grip => grip.is_on(bench.shape))

  <div class="notice">
    <div role="alert">
      if bench.stopped_by is some(fault) {
        <p class="stopped">
          <Icon name={icons.octagon_x}/>
          <span>
            <strong>"Stopped. "</strong>
            {fault_text(bench.system, fault)}
            if fault is :above_ceiling(_) | :below_floor(_) | :below_cold_limits(_) {
              " The Numbers tab can make more room."
            }
          </span>
        </p>
      }
    </div>
    if bench.stopped_by is none {
      <p class="hint">
        if @explained is some(grip) {
          <span>
            <strong>"{grip_words.name(bench.system, grip)}. "</strong>
            {grip_words.meaning(bench.system, grip)}
          </span>
        } else {
          <span>
            "Drag a handle" <span class="mouse-only">" or a line"</span>
            " to reshape it. Press anywhere else to place the sample."
          </span>
        }
      </p>
    }
  </div>
}
