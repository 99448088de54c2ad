// What the focus and the arrow keys do on the diagram.
import ../drawing/grips { Grip, Steps }
import ./bench
import ./crucible
import ./dragging

// The handle that has the focus, or had it when it was taken off the diagram.
pub var focused: Grip? = none

pub fn focus(grip: Grip?) { @focused = grip }

// An arrow key's steps to the right and up. Shift makes ten of each.
fn steps_of(event: KeyEvent) -> (Steps, Steps)? {
  size = if event.shift { 10 } else { 1 }
  match event.key {
    "ArrowLeft" => (-size, 0)
    "ArrowRight" => (size, 0)
    "ArrowDown" => (0, -size)
    "ArrowUp" => (0, size)
    else => none
  }
}

pub fn nudge(grip: Grip, event: KeyEvent) {
  (right, up) = steps_of(event) else return
  event.prevent_default()
  if dragging.is_holding { return }
  bench.show_slide(grips.nudge(bench.diagram, grip, right, up))
  bench.keep_preview()
}

pub fn nudge_sample(event: KeyEvent) {
  (right, up) = steps_of(event) else return
  event.prevent_default()
  crucible.place(
    crucible.overall + right * grips.share_step,
    crucible.instant.temperature + up * grips.temperature_step,
  )
}
