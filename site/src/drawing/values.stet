// The numbers that a textbook prints at a diagram's corners, and where each one goes.
import ../rules/diagram { Eutectic, Side }
import ../rules/units { share_text, temperature_text }
import ../rules/wording { spot_text }
import ./frame { Frame, Point, nearest }
import ./grips
import ./plot { Plot }
import ./rect { Rect, text_width }

const font_size = 12.0
const row_height = 16.0

// How far a number may be moved from its best place, in steps of a row: to get off a boundary, and
// to get off a handle or another number.
const near_rings = 3
const rings = 10

// Where there's no room along a row, a pair of numbers is `stacked` on two, and a melting point
// runs `upward` along its edge.
pub type Form = level | stacked | upward

// A number starts at `at` and runs away from the edge of its `side`. With no side, it's centered.
pub data Value { text: Text, at: Point, side: Side?, form: Form = :level }

// The two rows of one that's stacked.
pub fn Value.rows(self) -> (Text, Text) {
  (first, second) = @text.cut_text(", ")
  ("{first}, ", second else "")
}

pub fn Value.rect(self) -> Rect {
  width = text_width(@text, font_size)
  match @form {
    :level => {
      shift = @side.map(side => inward(side) * width / 2.0) else 0.0
      Rect.around(Point { ..@at, x: @at.x + shift }, width, font_size + 6.0)
    }
    :stacked => {
      wider = max(text_width(@rows().0, font_size), text_width(@rows().1, font_size))
      Rect.around(@at, wider, 2.0 * font_size + 8.0)
    }
    :upward => Rect.around(@at, font_size + 1.0, width + 4.0)
  }
}

// The same without the space above and below, since one number may be right on top of another.
pub fn Value.ink(self) -> Rect { @rect().grown(0.0, -2.0) }

// A number that's yet to be placed. Its best place is `drop` below `at`.
data Corner { text: Text, at: Point, side: Side?, drop: F64, form: Form = :level }

fn corners(plot: Plot) -> List<Corner> {
  shape = plot.shape
  var found = List<Corner>()
  for side in Side.all {
    (flank, solvus) = (shape.flank(side), plot.arc(:solvus, side.slope()))
    found.push(melting_corner(plot, side))
    if flank.limit > 0 {
      text = share_text(side.depth(flank.limit))
      found.push(Corner { text, at: solvus.top, side, drop: limit_drop(plot, solvus.top) })
    }

    // This is only the cold limit if the axis goes down that far.
    at_floor = shape.solvus(side.slope()).depth_down(shape.floor)
    if at_floor > 0 {
      text = share_text(side.depth(at_floor))
      found.push(Corner { text, at: solvus.foot(), side, drop: -11.0 })
    }
  }

  if shape.middle is :compound(compound) {
    at = plot.at(compound.peak)
    found.push(Corner { text: "γ: {spot_text(compound.peak)}", at, side: none, drop: -row_height })
  }

  found + shape.eutectics().map(eutectic => eutectic_corner(plot, eutectic))
}

pub fn corner_values(plot: Plot) -> List<Value> {
  (frame, all) = (plot.frame, corners(plot))
  picture = Rect { left: frame.left, top: 0.0, right: frame.width, bottom: frame.bottom() }
  var taken = grips.handles(plot).map(grip => Rect.around(grip.position(plot), 13.0, 13.0))

  // Each starts in its best place. The sums need them all, so one with nowhere to go stays there.
  var values = all.map(corner => corner.on_either_hand(frame, corner.at.y + corner.drop, 0.0)[0])

  // The lowest go first, so that numbers which pile up are in the same order as their corners.
  for i in List.filled_by(all.size, it => it).sorted_by(it => -nearest(all[it].at.y)) {
    if all[i].best_place(plot, Space { picture, taken }) is some(value) { values[i] = value }
    taken.push(values[i].ink().grown(4.0, 0.0))
  }

  values
}

data Space { picture: Rect, taken: [Rect] }

fn Space.has_room(self, value: Value) -> Bool {
  ink = value.ink()
  @picture.holds(ink) and @taken.all(other => ink.is_clear_of(other))
}

// A boundary only runs through a number if there's no clear place near its corner.
fn Corner.best_place(self, plot: Plot, space: Space) -> Value? {
  if @form == :upward and space.has_room(@along_edge()) { return @along_edge() }
  level = Corner { ..self, form: :level }
  var tries: List<Corner> = [level]
  if @side is none {
    tries.push(Corner {
      ..self,
      form: :stacked,
      drop: @drop + if @drop < 0.0 { -8.0 } else { 8.0 },
    })
  }

  for corner in tries {
    found = corner.search(plot.frame, near_rings, value => {
      space.has_room(value)
        and not plot.cuts(value.ink())
        and not is_across_compound(plot, @at, value.at)
    })

    if found is not none { return found }
  }

  level.search(plot.frame, rings, value => space.has_room(value))
}

fn is_across_compound(plot: Plot, one: Point, other: Point) -> Bool {
  :compound(compound) = plot.shape.middle else return false
  min(one.x, other.x) < plot.frame.x(compound.peak.share) < max(one.x, other.x)
}

// It goes in the margin on the right. On the left that has the axis's numbers, so it stays inside.
fn Corner.along_edge(self) -> Value {
  at = Point { x: @at.x + 7.5, y: @at.y - 9.0 - text_width(@text, font_size) / 2.0 }
  Value { text: @text, at, side: none, form: :upward }
}

// Each ring is a step further from the best place. On a ring, the places along the row come first.
fn Corner.search(self, frame: Frame, reach: Int, suits: fn(Value) -> Bool) -> Value? {
  for ring in 0..reach {
    for row in 0..=ring {
      drop = @drop + F64(row) * if @drop < 0.0 { -row_height } else { row_height }
      for y in [@at.y + drop, @at.y - drop] {
        for value in @on_either_hand(frame, y, F64(ring - row) * row_height) {
          if suits(value) { return value }
        }
      }
    }
  }

  none
}

fn Corner.on_either_hand(self, frame: Frame, y: F64, shift: F64) -> List<Value> {
  first = @side else Side.a
  form: Form = if @form == :stacked { :stacked } else { :level }
  (x, gap) = if @side is none {
    (away_from_edges(frame, @at.x, form), shift)
  } else {
    (@at.x, shift + 9.0)
  }

  [first, first.other()].map(hand => Value {
    text: @text,
    at: Point { x: x + inward(hand) * gap, y },
    side: @side.map(_ => hand),
    form,
  })
}

// Where a pair of numbers can be centered, as near to `x` as the plot's edges allow.
fn away_from_edges(frame: Frame, x: F64, form: Form) -> F64 {
  room = if form == :stacked { 30.0 } else { 56.0 }
  x.clamp(frame.left + room, frame.right() - room)
}

// The direction from a side's edge toward the middle.
pub fn inward(side: Side) -> F64 {
  if side == :a { 1.0 } else { -1.0 }
}

// How far below a eutectic line its numbers are written. They go above if the axis is too near.
fn limit_drop(plot: Plot, on_line: Point) -> F64 {
  if plot.frame.bottom() - on_line.y < 46.0 { -row_height } else { row_height }
}

// Written level, a melting point would shut in a slush that's narrower than itself, and leave no
// way to point to that.
fn melting_corner(plot: Plot, side: Side) -> Corner {
  (text, liquidus) =
    (temperature_text(plot.shape.flank(side).melts_at), plot.arc(:liquidus, side.slope()))
  is_narrow = (liquidus.bottom.x - liquidus.top.x).abs() < text_width(text, font_size)
  Corner {
    text,
    at: liquidus.top,
    side,
    drop: -11.0,
    form: if is_narrow { :upward } else { :level },
  }
}

// A eutectic's own numbers take a second row if a limit's on its line are near.
fn eutectic_corner(plot: Plot, eutectic: Eutectic) -> Corner {
  (shape, at) = (plot.shape, plot.eutectic(eutectic))
  x = away_from_edges(plot.frame, at.x, :level)
  is_crowded = Side.all.any(side => {
    shape.eutectic_of(side.slope()) == eutectic
      and shape.flank(side).limit > 0
      and (plot.arc(:solvus, side.slope()).top.x - x).abs() < 100.0
  })

  drop = limit_drop(plot, at) * if is_crowded { 2.0 } else { 1.1 }
  Corner { text: spot_text(shape.eutectic(eutectic)), at, side: none, drop }
}
