// What the pointer and the arrow keys do on the diagram.
import ../drawing/frame { Point, nearest }
import ../drawing/grips { Grip, Steps }
import ../drawing/plot { Plot }
import ../rules/systems { System }
import ../rules/units { snap, whole }
import ./bench
import ./crucible { Standing }
import ./fingers { can_scroll }
import ./layout

// A press that hasn't been let go, with the diagram and the sample as they were then. With no grip,
// it holds the sample.
data Hold { pointer: Int, grip: Grip?, from: Point, system: System, plot: Plot, sample: Standing }

// A finger that has nothing to drag. It changes nothing until it's lifted, since it may yet scroll.
data Tap { pointer: Int, from: Point }

// A press has to move this far to be a drag, so that a click doesn't disturb a value.
const slack = 3.0

// A finger only takes the sample's dot if that's nearer than a handle by this much. So a handle can
// still be dragged after a tap has put the dot on it.
const handle_lead = 6.0

var hold: Hold? = none
var tap: Tap? = none

pub live is_holding = @hold is not none

// The grip that the pointer is over or holding.
pub var active: Grip? = none

// The handle that has the keyboard's focus, or had it when it was taken off the diagram.
var focused: Grip? = none

// The grip to explain. The pointer's comes first, since the focus stays where it was left.
pub live explained =
  [@active, @focused].filter_map(it => it).first_where(grip => grip.is_on(bench.shape))

// Where the pointer has dragged to, once it has left the place where it was pressed.
pub var dragged_to: Point? = none

fn point_of(event: PointerEvent) -> Point {
  scale = layout.plot.frame.width / event.width
  Point { x: event.x * scale, y: event.y * scale }
}

fn reach_of(event: PointerEvent) -> F64 {
  if event.touch { 20.0 } else { 11.0 }
}

fn distance_to_sample(point: Point) -> F64 {
  layout.plot.frame.point(crucible.overall, crucible.instant.temperature).distance(point)
}

fn grip_under(event: PointerEvent) -> Grip? {
  (point, reach) = (point_of(event), reach_of(event))
  if can_scroll(event) {
    return grips.handle_at(layout.plot, point, min(reach, distance_to_sample(point) + handle_lead))
  }

  if grips.handle_at(layout.plot, point, reach) is some(grip) { return grip }
  if distance_to_sample(point) <= reach { return none }
  grips.line_at(layout.plot, point, reach / 2.0)
}

pub fn press(event: PointerEvent) {
  if event.button != 0 or @hold is not none { return }
  (pointer, grip, from) = (event.id, grip_under(event), point_of(event))
  if can_scroll(event) and grip is none and distance_to_sample(from) > reach_of(event) {
    @tap = Tap { pointer, from }
    return
  }

  bench.drop_preview()
  @tap = none
  @active = grip
  @hold = Hold {
    pointer,
    grip,
    from,
    system: bench.kept,
    plot: layout.plot,
    sample: crucible.standing(),
  }

  if grip is none { place_sample(from) }
}

// The sample lands on round numbers, or on a eutectic's or the compound's own if it's near them.
fn place_sample(point: Point) {
  (frame, shape) = (layout.plot.frame, layout.plot.shape)
  var spots = shape.eutectics().map(eutectic => shape.eutectic(eutectic))
  if shape.middle is :compound(compound) { spots.push(compound.peak) }
  spot = spots.min_by(it => nearest(100.0 * (point.x - frame.x(it.share)).abs()))
    else panic("there's a eutectic")
  is_on_spot = (point.x - frame.x(spot.share)).abs() < slack
  share = if is_on_spot { Int(spot.share) } else { snap(frame.share_at(point.x), grips.share_step) }

  // The other side's eutectic temperature means nothing to it.
  level = if is_on_spot { spot } else { shape.foot(shape.slope_at(share.clamp(0, whole))) }
  crucible.place(
    share,
    if (point.y - frame.y(level.temperature)).abs() < slack {
      level.temperature
    } else {
      snap(frame.temperature_at(point.y), grips.temperature_step)
    },
  )
}

// Where this pointer came down, if it may still be a tap.
fn tap_by(event: PointerEvent) -> Point? {
  if @tap is some(tap) and tap.pointer == event.id { tap.from } else { none }
}

pub fn move(event: PointerEvent) {
  if tap_by(event) is some(from) and point_of(event).distance(from) > fingers.slack { @tap = none }
  held = @hold else {
    if not event.touch { @active = grip_under(event) }
    return
  }

  if event.id != held.pointer { return }

  // Something else has changed the diagram under the pointer, such as Undo or a turned phone.
  if held.system != bench.kept or held.plot.frame != layout.plot.frame { return cancel() }

  to = point_of(event)
  if @dragged_to is none and to.distance(held.from) < slack { return }
  @dragged_to = to
  grip = held.grip else return place_sample(to)
  bench.show_slide(grips.pull(held.system.diagram, held.plot, grip, held.from, to))
}

pub fn release(event: PointerEvent) {
  if tap_by(event) is some(from) {
    @tap = none
    bench.drop_preview()
    return place_sample(from)
  }

  held = @hold else return
  if event.id != held.pointer { return }

  // A click puts the sample down even on a handle or a line.
  if @dragged_to is none and held.grip is not none { place_sample(held.from) }
  bench.keep_preview()
  let_go()
}

// Puts the diagram back as it was before the press.
pub fn cancel() {
  bench.drop_preview()
  let_go()
}

// The browser has taken the touch. It can take even a drag, if the page was still gliding from the
// last scroll, so all that the touch did is put back.
pub fn interrupt() {
  @tap = none
  held = @hold else return
  if held.grip is none { crucible.go_back_to(held.sample) }
  cancel()
}

pub fn leave() {
  if @hold is none { @active = none }
}

pub fn focus(grip: Grip?) { @focused = grip }

fn let_go() {
  @hold = none
  @active = none
  @dragged_to = none
}

// An arrow key's steps to the right and up. Shift makes ten of each.
fn steps_of(event: KeyEvent) -> (Steps, Steps)? {
  size = if event.shift { 10 } else { 1 }
  match event.key {
    "ArrowLeft" => (-size, 0)
    "ArrowRight" => (size, 0)
    "ArrowDown" => (0, -size)
    "ArrowUp" => (0, size)
    else => none
  }
}

pub fn nudge(grip: Grip, event: KeyEvent) {
  (right, up) = steps_of(event) else return
  event.prevent_default()
  if @hold is not none { return }
  bench.show_slide(grips.nudge(bench.diagram, grip, right, up))
  bench.keep_preview()
}

pub fn nudge_sample(event: KeyEvent) {
  (right, up) = steps_of(event) else return
  event.prevent_default()
  crucible.place(
    crucible.overall + right * grips.share_step,
    crucible.instant.temperature + up * grips.temperature_step,
  )
}
