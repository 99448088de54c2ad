// Works out whether a press is a tap, a drag or a scroll. It's the browser that decides on a
// scroll, and it then cancels the pointer. So a press that's lifted wasn't one.
import ../drawing/frame { Point }
import ./layout

// A pen scrolls the page as a finger does.
pub fn can_scroll(event: PointerEvent) -> Bool { event.touch or event.pen }

// What a press came down on. `movable` is a handle, a line or the sample, and `bare_diagram` is
// anywhere else that a finger lands on the diagram. A `time_control` is the curve or the slider.
pub type Target = movable | bare_diagram | time_control

// What a press is so far. Only a tap can still become something else, and a swipe does nothing.
pub type Gesture = tap | drag | swipe

// How far a press has to move to be a drag, so that a click doesn't disturb a value.
const drag_start_units = 3.0

// How far a finger may slip on the diagram, and still tap.
const tap_slip_units = 16.0

// A browser that's going to scroll has begun to by the time that a finger has gone this far.
const scroll_start_pixels = 16.0

// `from` is in the picture's units on the diagram, and in the screen's pixels on a time control.
pub data Press { pointer: Int, target: Target, from: Point, gesture: Gesture }

pub fn Press.new(event: PointerEvent, target: Target) -> Press {
  // A mouse can't scroll, so it sets the time from the start.
  gesture: Gesture = if target == :time_control and not can_scroll(event) { :drag } else { :tap }
  Press { pointer: event.id, target, from: target.point_of(event), gesture }
}

pub fn Press.is_by(self, event: PointerEvent) -> Bool { event.id == @pointer }

pub fn Press.follow(edit self, event: PointerEvent) {
  if not @is_by(event) or @gesture != :tap { return }
  to = @target.point_of(event)
  (across, down) = ((to.x - @from.x).abs(), (to.y - @from.y).abs())
  @gesture = match @target {
    :movable if to.distance(@from) >= drag_start_units => :drag
    :bare_diagram if to.distance(@from) > tap_slip_units => :swipe
    :time_control if across > max(down, scroll_start_pixels) => :drag
    else => :tap
  }
}

fn Target.point_of(self, event: PointerEvent) -> Point {
  if self != :time_control { return on_diagram(event) }
  Point { x: event.client_x, y: event.client_y }
}

// Where one of the diagram's events is, in the picture's units.
pub fn on_diagram(event: PointerEvent) -> Point {
  scale = layout.plot.frame.width / event.width
  Point { x: event.x * scale, y: event.y * scale }
}

// A press on the curve or the slider. The control offers it each time that's pointed at, and
// `on.choose` gets those of a drag at once, that of a tap when it's lifted, and none of a scroll's.
pub helper time_press(on.choose: F64) {
  var press: Press? = none
  var offered: F64? = none

  pub live is_tap = @press is some(held) and held.gesture == :tap

  pub fn is_by(event: PointerEvent) -> Bool { @press is some(held) and held.is_by(event) }

  pub fn begin(event: PointerEvent) { @press = Press(event, :time_control) }

  pub fn follow(event: PointerEvent) {
    if edit @press is some(held) { held.follow(event) }
  }

  // With no press, the time came from a key.
  pub fn offer(time: F64) {
    @offered = time
    if not @is_tap { choose() }
  }

  pub fn lift() {
    choose()
    abandon()
  }

  pub fn abandon() {
    @press = none
    @offered = none
  }

  fn choose() {
    if @offered.take() is some(time) { on.choose(time) }
  }
}
