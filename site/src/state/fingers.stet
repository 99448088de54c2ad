// How a press that may turn into a scroll differs from a mouse's.
import ../drawing/frame { Point }

// A pen scrolls the page as a finger does.
pub fn can_scroll(event: PointerEvent) -> Bool { event.touch or event.pen }

// How far a finger may slip in a tap. A browser that's going to scroll has begun to by then.
pub const slack = 16.0

// A press on something that's dragged sideways. A mouse drags from the start, and a finger once it
// has gone too far sideways to scroll. A scroll ends in a pointercancel, so a finger that's lifted
// without dragging has tapped.
pub data Press { pointer: Int, from: Point, is_drag: Bool }

pub fn Press.new(event: PointerEvent) -> Press {
  from = Point { x: event.client_x, y: event.client_y }
  Press { pointer: event.id, from, is_drag: not can_scroll(event) }
}

pub fn Press.follow(edit self, event: PointerEvent) {
  (across, down) = ((event.client_x - @from.x).abs(), (event.client_y - @from.y).abs())
  if event.id == @pointer and across > max(down, slack) { @is_drag = true }
}
