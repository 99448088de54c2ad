// A straight line between two points of a picture.
import ./frame { Point }

pub data Line { from: Point, to: Point }

// Whether there are points on both sides of it, however far it's carried on.
pub fn Line.separates(self, points: [Point]) -> Bool {
  points.any(point => @side_of(point) > 0.0) and points.any(point => @side_of(point) < 0.0)
}

// This is positive on one side, negative on the other, and 0 on the line.
fn Line.side_of(self, point: Point) -> F64 {
  (@to.x - @from.x) * (point.y - @from.y) - (@to.y - @from.y) * (point.x - @from.x)
}

pub fn Line.crosses(self, other: Line) -> Bool {
  @separates([other.from, other.to]) and other.separates([@from, @to])
}

test "a line may cross another, stop short of it, only touch it or run beside it" {
  level = Line { from: Point { x: 0.0, y: 10.0 }, to: Point { x: 20.0, y: 10.0 } }
  (x, y, is_crossed) = each(
    (15.0, 20.0, true),
    (15.0, 9.0, false),
    (15.0, 10.0, false),
    (60.0, 20.0, false),
    (25.0, 0.0, false),
  )
  other = Line { from: Point { x: 5.0, y: 0.0 }, to: Point { x, y } }
  expect level.crosses(other) == is_crossed and other.crosses(level) == is_crossed
}
