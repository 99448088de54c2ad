// The room that a piece of writing takes up in a picture.
import ./frame { Point }
import ./line { Line }

pub data Rect { left: F64, top: F64, right: F64, bottom: F64 }

pub fn Rect.around(middle: Point, width: F64, height: F64) -> Rect {
  Rect {
    left: middle.x - width / 2.0,
    top: middle.y - height / 2.0,
    right: middle.x + width / 2.0,
    bottom: middle.y + height / 2.0,
  }
}

pub fn Rect.middle(self) -> Point {
  Point { x: (@left + @right) / 2.0, y: (@top + @bottom) / 2.0 }
}

pub fn Rect.grown(self, across: F64, up: F64) -> Rect {
  Rect { left: @left - across, top: @top - up, right: @right + across, bottom: @bottom + up }
}

pub fn Rect.is_clear_of(self, other: Rect) -> Bool {
  @right <= other.left or other.right <= @left or @bottom <= other.top or other.bottom <= @top
}

pub fn Rect.holds(self, other: Rect) -> Bool {
  @left <= other.left and other.right <= @right and @top <= other.top and other.bottom <= @bottom
}

// The point of it that's nearest to another.
pub fn Rect.nearest(self, point: Point) -> Point {
  Point { x: point.x.clamp(@left, @right), y: point.y.clamp(@top, @bottom) }
}

// Where a line from its middle to a point outside leaves it.
pub fn Rect.edge_toward(self, point: Point) -> Point {
  middle = @middle()
  across = (point.x - middle.x).abs() / (@right - middle.x)
  up = (point.y - middle.y).abs() / (@bottom - middle.y)
  middle.toward(point, 1.0 / max(max(across, up), 1.0))
}

// Whether a straight line between two points passes through it.
pub fn Rect.is_crossed(self, from: Point, to: Point) -> Bool {
  (left, right) = (min(from.x, to.x), max(from.x, to.x))
  if @is_clear_of(Rect { left, top: min(from.y, to.y), right, bottom: max(from.y, to.y) }) {
    return false
  }

  // It's missed if all four corners are on one side of the line.
  corners = [
    Point { x: @left, y: @top },
    Point { x: @right, y: @top },
    Point { x: @left, y: @bottom },
    Point { x: @right, y: @bottom },
  ]

  Line { from, to }.separates(corners)
}

// The font is whichever the device has, so this errs on the wide side.
pub fn text_width(text: Str, font_size: F64) -> F64 {
  var width = 0.0
  for letter in text.chars { width += font_size * ems(letter) }
  width
}

fn ems(letter: Char) -> F64 {
  match letter {
    ' ' | '.' | ',' | 'i' | 'l' => 0.3
    '(' | ')' | '°' | '₀'..='₉' => 0.45
    'M' | 'W' | 'm' | 'w' | '%' | '&' | '@' => 1.05
    'A'..='Z' => 0.78
    '!'..='~' | 'α' | 'β' | 'γ' | '−' => 0.6
    else => 1.25
  }
}

const square = Rect { left: 10.0, top: 10.0, right: 20.0, bottom: 20.0 }

test "two rectangles are clear of each other if they only touch" {
  (right, down) = each((1.0, 0.0), (-1.0, 0.0), (0.0, 1.0), (0.0, -1.0))
  for distance in [9.0, 10.0] {
    middle = Point { x: 15.0 + right * distance, y: 15.0 + down * distance }
    expect square.is_clear_of(Rect.around(middle, 10.0, 10.0)) == (distance == 10.0)
  }
}

test "a line may cross a rectangle, stop short of it or pass its corner" {
  origin = Point { x: 0.0, y: 0.0 }
  expect square.is_crossed(origin, Point { x: 30.0, y: 25.0 })
  expect square.is_crossed(Point { x: 15.0, y: 0.0 }, Point { x: 15.0, y: 30.0 })
  expect not square.is_crossed(origin, Point { x: 9.0, y: 9.0 })
  expect not square.is_crossed(origin, Point { x: 30.0, y: 14.0 })
}
