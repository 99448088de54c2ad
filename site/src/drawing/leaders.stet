// A leader is the line from a name to a dot in its region, for a name that's written outside it.
// Distances are in the picture's units.
import ./frame { Point, nearest }
import ./line { Line }
import ./plot { Plot }
import ./rect { Rect }
import ./values { corner_values }

// A leader that's shorter than this would hardly show.
const shortest = 12.0

// A leader is drawn in pieces of about this length, so that some can be left out.
const piece_length = 3.0

pub fn has_room_to_point(name: Rect, dot: Point) -> Bool {
  name.nearest(dot).distance(dot) >= shortest
}

// Whether the leader from a name to a dot would run through something, or graze it.
pub fn is_in_the_way(obstacle: Rect, name: Rect, dot: Point) -> Bool {
  obstacle.grown(2.0, 1.0).is_crossed(name.edge_toward(dot), dot)
}

// The first of the `dots` that a name can point to, past the `obstacles` and the `other_leaders`.
pub fn clear_dot(name: Rect, dots: [Point], obstacles: [Rect], other_leaders: [Line]) -> Point? {
  dots.first_where(dot => {
    line = Line { from: name.middle(), to: dot }
    has_room_to_point(name, dot)
      and not obstacles.any(it => is_in_the_way(it, name, dot))
      and not other_leaders.any(other => line.crosses(other))
  })
}

// The leader as an SVG path. It's broken where it passes a number, and stops a piece short of its
// name.
pub fn leader(plot: Plot, name: Rect, dot: Point) -> Text {
  numbers = corner_values(plot).map(value => value.ink())
  end = name.edge_toward(dot)
  pieces = nearest(end.distance(dot) / piece_length)
  var path = "M {dot.text()}"
  for piece in 1..pieces {
    (from, to) =
      (dot.toward(end, F64(piece - 1) / F64(pieces)), dot.toward(end, F64(piece) / F64(pieces)))
    is_hidden = numbers.any(number => number.is_crossed(from, to))
    path += " {if is_hidden { "M" } else { "L" }} {to.text()}"
  }

  path
}
