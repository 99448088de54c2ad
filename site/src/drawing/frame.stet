// Where compositions, times and temperatures fall in a picture.
import ../rules/units { degree, whole }

pub data Point { x: F64, y: F64 }

pub fn Point.distance(self, other: Point) -> F64 { (@x - other.x).hypot(@y - other.y) }

// The point that's a fraction of the way to another.
pub fn Point.toward(self, other: Point, fraction: F64) -> Point {
  Point { x: @x + (other.x - @x) * fraction, y: @y + (other.y - @y) * fraction }
}

// The form that an SVG path takes.
pub fn Point.text(self) -> Text { "{@x.to_fixed(1)} {@y.to_fixed(1)}" }

pub fn polyline(points: [Point]) -> Text { "M {points.map(point => point.text()).join(" L ")}" }

// A picture of `width` by `height`, whose plot starts at `left` and spans the given temperatures.
pub data Frame { width: F64, height: F64, left: F64, floor: Int, ceiling: Int }

pub fn Frame.right(self) -> F64 { @width - 14.0 }

pub fn Frame.top(self) -> F64 { 26.0 }

pub fn Frame.bottom(self) -> F64 { @height - 46.0 }

// The place that's a fraction of the way across the plot.
pub fn Frame.across(self, fraction: F64) -> F64 { @left + fraction * (@right() - @left) }

pub fn Frame.fraction_at(self, x: F64) -> F64 { (x - @left) / (@right() - @left) }

pub fn Frame.x(self, share: Int) -> F64 { @across(F64(share) / F64(whole)) }

pub fn Frame.y(self, temperature: Int) -> F64 {
  @bottom() - F64(temperature - @floor) / F64(@ceiling - @floor) * (@bottom() - @top())
}

pub fn Frame.point(self, share: Int, temperature: Int) -> Point {
  Point { x: @x(share), y: @y(temperature) }
}

// These two go on beyond the plot's edges, as a pointer does.
pub fn Frame.share_at(self, x: F64) -> Int { nearest(@fraction_at(x) * F64(whole)) }

pub fn Frame.temperature_at(self, y: F64) -> Int {
  @floor + nearest((@bottom() - y) / (@bottom() - @top()) * F64(@ceiling - @floor))
}

pub fn nearest(value: F64) -> Int { value.round().to_int_clamped(-500_000, 500_000) }

// Round temperatures to mark on the axis, about 30 units apart or more.
pub fn Frame.ticks(self) -> List<Int> {
  steps = [1, 2, 5, 10, 20, 50, 100, 200, 500].map(step => step * degree)
  step = steps.first_where(size => @y(0) - @y(size) >= 30.0) else (1000 * degree)
  first = @floor.ceil_div(step)
  List.filled_by(@ceiling.floor_div(step) - first + 1, i => (first + i) * step)
}

test "a point maps to the picture and back" {
  frame = Frame { width: 564.0, height: 472.0, left: 50.0, floor: -1000, ceiling: 3000 }
  expect frame.point(2000, 0) == Point { x: 150.0, y: 326.0 }
  expect (frame.share_at(150.0), frame.temperature_at(326.0)) == (2000, 0)
  expect Frame { ..frame, floor: -730, ceiling: 1010 }.ticks()
    == [-600, -400, -200, 0, 200, 400, 600, 800, 1000]
}
