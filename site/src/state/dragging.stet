// What the pointer does on the diagram.
import ../drawing/frame { Point }
import ../drawing/grips { Grip }
import ../drawing/plot { Plot }
import ../drawing/snapping { landing }
import ../rules/systems { System }
import ./bench
import ./crucible { Standing }
import ./layout
import ./presses { Press, can_scroll, on_diagram }

// A press on something movable, with the diagram and the sample as it found them. With no grip, it
// holds the sample.
data Hold { press: Press, grip: Grip?, system: System, plot: Plot, sample: Standing }

// A finger only takes the sample's dot if that's nearer than a handle by this much. So a handle can
// still be dragged after a tap has put the dot on it.
const handle_lead = 6.0

var hold: Hold? = none

// A finger that has nothing to drag. It changes nothing until it's lifted, since it may yet scroll.
var free_finger: Press? = none

pub live is_holding = @hold is not none

// The grip that the pointer is over or holding.
pub var active: Grip? = none

// Where the pointer has dragged to, once it has left the place where it was pressed.
pub var dragged_to: Point? = none

fn reach_of(event: PointerEvent) -> F64 {
  if event.touch { 20.0 } else { 11.0 }
}

fn distance_to_sample(point: Point) -> F64 {
  layout.plot.frame.point(crucible.overall, crucible.instant.temperature).distance(point)
}

fn grip_under(event: PointerEvent) -> Grip? {
  (point, reach) = (on_diagram(event), reach_of(event))
  if can_scroll(event) {
    return grips.handle_at(layout.plot, point, min(reach, distance_to_sample(point) + handle_lead))
  }

  if grips.handle_at(layout.plot, point, reach) is some(grip) { return grip }
  if distance_to_sample(point) <= reach { return none }
  grips.line_at(layout.plot, point, reach / 2.0)
}

pub fn press(event: PointerEvent) {
  if event.button != 0 or @hold is not none { return }
  (grip, from) = (grip_under(event), on_diagram(event))
  if can_scroll(event) and grip is none and distance_to_sample(from) > reach_of(event) {
    @free_finger = Press(event, :bare_diagram)
    return
  }

  bench.drop_preview()
  @free_finger = none
  @active = grip
  @hold = Hold {
    press: Press(event, :movable),
    grip,
    system: bench.kept,
    plot: layout.plot,
    sample: crucible.standing(),
  }

  if grip is none { place_sample(from) }
}

fn place_sample(point: Point) {
  (share, temperature) = landing(layout.plot, point)
  crucible.place(share, temperature)
}

pub fn move(event: PointerEvent) {
  if edit @free_finger is some(finger) { finger.follow(event) }
  if edit @hold is some(held) { held.press.follow(event) }
  held = @hold else {
    if not event.touch { @active = grip_under(event) }
    return
  }

  if not held.press.is_by(event) { return }

  // Something else has changed the diagram under the pointer, such as Undo or a turned phone.
  if held.system != bench.kept or held.plot.frame != layout.plot.frame { return cancel() }

  if held.press.gesture != :drag { return }
  to = on_diagram(event)
  @dragged_to = to
  grip = held.grip else return place_sample(to)
  bench.show_slide(grips.pull(held.system.diagram, held.plot, grip, held.press.from, to))
}

pub fn release(event: PointerEvent) {
  if @free_finger is some(finger) and finger.is_by(event) {
    @free_finger = none
    if finger.gesture != :tap { return }
    bench.drop_preview()
    return place_sample(finger.from)
  }

  held = @hold else return
  if not held.press.is_by(event) { return }

  // A click puts the sample down even on a handle or a line.
  if held.press.gesture == :tap and held.grip is not none { place_sample(held.press.from) }
  bench.keep_preview()
  let_go()
}

// Puts the diagram back as it was before the press.
pub fn cancel() {
  bench.drop_preview()
  let_go()
}

// The browser has taken the touch. It can take even a drag, if the page was still gliding from the
// last scroll, so all that the touch did is put back.
pub fn interrupt() {
  @free_finger = none
  held = @hold else return
  if held.grip is none { crucible.go_back_to(held.sample) }
  cancel()
}

pub fn leave() {
  if @hold is none { @active = none }
}

fn let_go() {
  @hold = none
  @active = none
  @dragged_to = none
}
