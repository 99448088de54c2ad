// The sample on the diagram, with the line that it cools along and its tie line.
import ../drawing/frame { polyline }
import ../drawing/labels { marker_at }
import ../drawing/rect { Rect }
import ../rules/units { temperature_text }
import ../rules/wording { composition_text }
import ../state/bench
import ../state/crucible
import ../state/keyboard
import ../state/layout
import ./chart { tone }

// What the regions' names have to keep clear of.
pub fn marker_room() -> List<Rect> {
  (frame, temperature) = (layout.plot.frame, crucible.instant.temperature)
  ends = crucible.in_percent.map(entry => entry.composition).sorted()
  marker_at(
    frame.point(crucible.overall, temperature),
    ends.map(end => frame.point(end, temperature)),
  )
}

pub view Marker() {
  live frame = layout.plot.frame
  live at = @frame.point(crucible.overall, crucible.instant.temperature)
  live ends = crucible.in_percent.sorted_by(entry => entry.composition)

  <path class="isopleth" d="M {@at.x} {@frame.top()} V {@frame.bottom()}"/>
  if not layout.is_narrow {
    for milestone in crucible.milestones {
      <path class="guide" d="M {@at.x} {@frame.y(milestone.temperature)} H {@frame.width}"/>
    }
  }
  if @ends.first() is some(left)
      and @ends.last() is some(right)
      and left.composition < right.composition {
    <path
      class="tie-line"
      d={polyline(
        [left, right].map(end => @frame.point(end.composition, crucible.instant.temperature))
      )}
    />
    for end in @ends key end.composition {
      <circle class="tie-end {tone(end.phase)}" cx={@frame.x(end.composition)} cy={@at.y} r="5"/>
    }
  }
  <circle
    class="sample"
    cx={@at.x}
    cy={@at.y}
    r="6.5"
    tabindex="0"
    role="slider"
    aria-label="Sample point"
    aria-valuetext="{composition_text(bench.system, crucible.overall)}, {temperature_text(crucible.instant.temperature)}"
    on.keydown={keyboard.nudge_sample(event)}
  />
}
