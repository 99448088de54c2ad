// The parts of a diagram that can be taken hold of, and what moving each one does.
import ../rules/diagram { Diagram, Eutectic, Shape, Side, Slope }
import ../rules/editing { Setting, Slide, value_of }
import ../rules/units { degree, percent, snap }
import ./frame { Point, nearest }
import ./plot { Boundary, Plot }
import ./steering { Aim, obeys, steer }

pub type Grip =
  | melting_point(Side)
  | peak
  | compound_line
  | eutectic(Eutectic)
  | eutectic_line(Eutectic)
  | limit(Side)
  | cold_limit(Side)
  | bend(Boundary, Slope)

// Whether a shape has the numbers that it moves.
pub fn Grip.is_on(self, shape: Shape) -> Bool {
  (sideways(self).map(it => it.is_on(shape)) else true)
    and (upright(self).map(it => it.is_on(shape)) else true)
}

// Dragged values land on round numbers, and an arrow key moves by the same steps.
pub const share_step = percent / 2
pub const temperature_step = degree
const bow_step = 5

const wobble = 1.5

// A curve that's narrower than this can't be bent by enough to see.
const bendable_width = 30.0

// The grips that have a handle drawn on them. A cold limit that's off the axis has none.
pub fn handles(plot: Plot) -> List<Grip> {
  var found = plot.shape.eutectics().map(eutectic => Grip.eutectic(eutectic))
  if plot.shape.has_compound() { found.insert(1, :peak) }
  for side in Side.all {
    found.append([:melting_point(side), :limit(side)])
    if plot.shape.cold_temperature >= plot.shape.floor { found.push(:cold_limit(side)) }
  }

  for slope in plot.shape.slopes() {
    for boundary in Boundary.all {
      if is_bendable(plot, boundary, slope) { found.push(:bend(boundary, slope)) }
    }
  }

  found
}

fn is_bendable(plot: Plot, boundary: Boundary, slope: Slope) -> Bool {
  arc = plot.uncut_arc(boundary, slope)
  (arc.bottom.x - arc.top.x).abs() >= bendable_width
}

pub fn Grip.position(self, plot: Plot) -> Point {
  match self {
    :melting_point(side) => plot.arc(:liquidus, side.slope()).top
    :peak | :compound_line => plot.at(plot.shape.compound().peak)
    :eutectic(eutectic) | :eutectic_line(eutectic) => plot.eutectic(eutectic)
    :limit(side) => plot.arc(:solvus, side.slope()).top
    :cold_limit(side) => plot.uncut_arc(:solvus, side.slope()).bottom
    :bend(boundary, slope) => plot.arc(boundary, slope).at(0.5)
  }
}

// The number that moving sideways changes.
pub table sideways(grip: Grip) -> Setting? {
  :peak or :compound_line                => :compound_share
  :eutectic(eutectic)                    => :eutectic_share(eutectic)
  :limit(side)                           => :limit(side)
  :cold_limit(side)                      => :cold_limit(side)
  :bend(:liquidus, slope)                => :liquidus_bow(slope)
  :bend(:solidus, slope)                 => :solidus_bow(slope.side)
  :bend(:solvus, slope)                  => :solvus_bow(slope.side)
  :melting_point(_) or :eutectic_line(_) => none
}

// The number that moving up or down changes.
pub table upright(grip: Grip) -> Setting? {
  :peak                => :melting_point(:compound)
  :melting_point(side) => :melting_point(side.slope().solid)
  :eutectic(eutectic) or :eutectic_line(eutectic) => :eutectic_temperature(eutectic)
  else                 => none
}

// The nearest handle, if it's within reach. Handles can overlap, so this doesn't go by what's on
// top.
pub fn handle_at(plot: Plot, point: Point, reach: F64) -> Grip? {
  closest = try handles(plot).min_by(grip => nearest(100.0 * grip.position(plot).distance(point)))
  if closest.position(plot).distance(point) <= reach { closest } else { none }
}

// What a press on a line takes hold of. A line that's too narrow to bend moves its end instead, and
// the straight part of a solvus moves its cold limit.
pub fn line_at(plot: Plot, point: Point, reach: F64) -> Grip? {
  var found: Grip? = none, best = reach
  for slope in plot.shape.slopes() {
    for boundary in Boundary.all {
      if slope.solid == :compound and boundary != :liquidus { continue }
      distance = plot.arc(boundary, slope).distance(point)
      if distance > best { continue }
      end: Grip = if boundary == :liquidus {
        :eutectic(plot.shape.eutectic_of(slope))
      } else {
        :limit(slope.side)
      }

      found = if is_bendable(plot, boundary, slope) { :bend(boundary, slope) } else { end }
      best = distance
    }
  }

  for side in Side.all {
    solvus = plot.arc(:solvus, side.slope())
    distance = (point.x - solvus.bottom.x).abs()
    if solvus.bottom.y < point.y < solvus.foot().y and distance <= best {
      (found, best) = (:cold_limit(side), distance)
    }
  }

  if plot.shape.has_compound() {
    peak = Grip.peak.position(plot)
    distance = (point.x - peak.x).abs()
    if peak.y < point.y < plot.frame.bottom() and distance <= best {
      (found, best) = (:compound_line, distance)
    }
  }

  for eutectic in plot.shape.eutectics() {
    (left, right) = plot.ends(eutectic)
    if left.x <= point.x <= right.x and (point.y - left.y).abs() <= best {
      return :eutectic_line(eutectic)
    }
  }

  found
}

// Drags a grip from one point to another. `plot` and `diagram` are as they were when it was
// pressed.
pub fn pull(diagram: Diagram, plot: Plot, grip: Grip, from: Point, to: Point) -> Slide {
  require grip.is_on(diagram.shape)

  claim obeys(diagram, grip, aim_of_drag(plot, grip, from, to), result)

  steer(diagram, grip, aim_of_drag(plot, grip, from, to))
}

fn aim_of_drag(plot: Plot, grip: Grip, from: Point, to: Point) -> Aim {
  start = grip.position(plot)
  share = snap(plot.frame.share_at(start.x + to.x - from.x), share_step)
  temperature = snap(plot.frame.temperature_at(start.y + to.y - from.y), temperature_step)
  across = if grip is :bend(boundary, slope) {
    bow_through(plot, boundary, slope, from, to)
  } else {
    share
  }

  // A drag that's straight up or straight across leaves the other number just as it was.
  is_level = (to.y - from.y).abs() < wobble
  is_plumb = (to.x - from.x).abs() < wobble and grip is not :bend(_, _)
  Aim {
    across: if is_plumb { none } else { across },
    up: if is_level { none } else { temperature },
  }
}

// The bow that keeps a curve under the pointer. A curve's ends are fixed, so a pointer that's near
// one of them only bends it gently.
fn bow_through(plot: Plot, boundary: Boundary, slope: Slope, from: Point, to: Point) -> Int {
  arc = plot.uncut_arc(boundary, slope)
  pressed = arc.down_at(from.y).clamp(0.0, 1.0)
  down = arc.down_at(to.y).clamp(0.0, 1.0)
  moved = (to.x - arc.at(down).x) - (from.x - arc.at(pressed).x)
  leverage = max(down * (1.0 - down), 0.16) * (arc.bottom.x - arc.top.x)
  plot.curve(boundary, slope).bow + nearest(100.0 * moved / leverage)
}

// How far an arrow key goes. With Shift, it's ten steps.
pub type Steps = Int where -10 <= it <= 10

// Moves a grip by some steps to the right, or else by some steps up.
pub fn nudge(diagram: Diagram, grip: Grip, right: Steps, up: Steps) -> Slide {
  require grip.is_on(diagram.shape)

  claim never panics
  claim obeys(diagram, grip, aim_of_key(diagram.shape, grip, right, up), result)

  steer(diagram, grip, aim_of_key(diagram.shape, grip, right, up))
}

fn aim_of_key(shape: Shape, grip: Grip, right: Steps, up: Steps) -> Aim {
  require grip.is_on(shape)

  // A step is 1 °C or 0.5%, in the direction of the key.
  claim if right == 0 and upright(grip) is some(setting) {
    result == Aim { up: value_of(shape, setting) + up * degree }
  }

  claim if right != 0 and grip is not :bend(_, _) and sideways(grip) is some(setting) {
    result == Aim { across: value_of(shape, setting) + right * percent / 2 }
  }

  if right == 0 {
    return Aim {
      up: upright(grip).map(setting => value_of(shape, setting) + up * temperature_step),
    }
  }

  Aim { across: sideways(grip).map(setting => value_of(shape, setting) + right * step_right(grip)) }
}

// More bow pushes a curve the way that it's heading as it goes down.
fn step_right(grip: Grip) -> Int {
  :bend(boundary, slope) = grip else return share_step
  if (boundary == :solvus) == (slope.side == :b) { bow_step } else { -bow_step }
}
