// The numbers that a textbook prints at a diagram's corners, and where each one goes.
import ../rules/diagram { Eutectic, Side }
import ../rules/units { share_text, temperature_text }
import ../rules/wording { spot_text }
import ./frame { Point, nearest }
import ./grips
import ./plot { Plot }
import ./rect { Rect, text_width }

const font_size = 12.0
const row_height = 16.0

// How far a number may be moved from its best place, in steps of a row.
const rings = 10

// A number starts at `at` and runs away from the edge of its `side`. A eutectic's or the peak's is
// centered.
pub data Value { text: Text, at: Point, side: Side? }

pub fn Value.rect(self) -> Rect {
  width = text_width(@text, font_size)
  shift = @side.map(side => inward(side) * width / 2.0) else 0.0
  Rect.around(Point { ..@at, x: @at.x + shift }, width, font_size + 6.0)
}

// The same without the space above and below, since one number may be right on top of another.
fn Value.ink(self) -> Rect { @rect().grown(0.0, -2.0) }

// A number that's yet to be placed. Its best place is `drop` below `at`.
data Corner { text: Text, at: Point, side: Side?, drop: F64 }

fn corners(plot: Plot) -> List<Corner> {
  shape = plot.shape
  var found = List<Corner>()
  for side in Side.all {
    (flank, solvus) = (shape.flank(side), plot.arc(:solvus, side.slope()))
    peak = plot.arc(:liquidus, side.slope()).top
    found.push(Corner { text: temperature_text(flank.melts_at), at: peak, side, drop: -11.0 })
    if flank.limit > 0 {
      text = share_text(side.depth(flank.limit))
      found.push(Corner { text, at: solvus.top, side, drop: limit_drop(plot, solvus.top) })
    }

    // This is only the cold limit if the axis goes down that far.
    at_floor = shape.solvus(side.slope()).depth_down(shape.floor)
    if at_floor > 0 {
      text = share_text(side.depth(at_floor))
      found.push(Corner { text, at: solvus.foot(), side, drop: -11.0 })
    }
  }

  if shape.middle is :compound(compound) {
    at = away_from_edges(plot, plot.at(compound.peak))
    found.push(Corner { text: "γ: {spot_text(compound.peak)}", at, side: none, drop: -row_height })
  }

  found + shape.eutectics().map(eutectic => eutectic_corner(plot, eutectic))
}

pub fn corner_values(plot: Plot) -> List<Value> {
  (frame, all) = (plot.frame, corners(plot))
  picture = Rect { left: frame.left, top: 0.0, right: frame.width, bottom: frame.bottom() }
  var taken = grips.handles(plot).map(grip => Rect.around(grip.position(plot), 13.0, 13.0))

  // Each starts in its best place. The sums need them all, so one with nowhere to go stays there.
  var values = all.map(corner => corner.on_either_hand(corner.at.y + corner.drop, 0.0)[0])

  // The lowest go first, so that numbers which pile up are in the same order as their corners.
  for i in List.filled_by(all.size, it => it).sorted_by(it => -nearest(all[it].at.y)) {
    if all[i].free_place(picture, taken) is some(value) { values[i] = value }
    taken.push(values[i].ink().grown(4.0, 0.0))
  }

  values
}

// Each ring is a step further from the best place. On a ring, the places along the row come first.
fn Corner.free_place(self, picture: Rect, taken: [Rect]) -> Value? {
  for ring in 0..rings {
    for row in 0..=ring {
      drop = @drop + F64(row) * if @drop < 0.0 { -row_height } else { row_height }
      for y in [@at.y + drop, @at.y - drop] {
        for value in @on_either_hand(y, F64(ring - row) * row_height) {
          ink = value.ink()
          if picture.holds(ink) and taken.all(other => ink.is_clear_of(other)) { return value }
        }
      }
    }
  }

  none
}

fn Corner.on_either_hand(self, y: F64, shift: F64) -> List<Value> {
  first = @side else Side.a
  gap = if @side is none { shift } else { shift + 9.0 }
  [first, first.other()].map(hand => Value {
    text: @text,
    at: Point { x: @at.x + inward(hand) * gap, y },
    side: @side.map(_ => hand),
  })
}

// The direction from a side's edge toward the middle.
pub fn inward(side: Side) -> F64 {
  if side == :a { 1.0 } else { -1.0 }
}

// How far below a eutectic line its numbers are written. They go above if the axis is too near.
fn limit_drop(plot: Plot, on_line: Point) -> F64 {
  if plot.frame.bottom() - on_line.y < 46.0 { -row_height } else { row_height }
}

// Where two numbers can be centered, as near to their point as the plot's edges allow.
fn away_from_edges(plot: Plot, point: Point) -> Point {
  Point { ..point, x: point.x.clamp(plot.frame.left + 56.0, plot.frame.right() - 56.0) }
}

// A eutectic's own numbers take a second row if a limit's on its line are near.
fn eutectic_corner(plot: Plot, eutectic: Eutectic) -> Corner {
  (shape, at) = (plot.shape, away_from_edges(plot, plot.eutectic(eutectic)))
  is_crowded = Side.all.any(side => {
    shape.eutectic_of(side.slope()) == eutectic
      and shape.flank(side).limit > 0
      and (plot.arc(:solvus, side.slope()).top.x - at.x).abs() < 100.0
  })

  drop = limit_drop(plot, at) * if is_crowded { 2.0 } else { 1.1 }
  Corner { text: spot_text(shape.eutectic(eutectic)), at, side: none, drop }
}
