// The lines and areas of a diagram, as SVG paths.
import ../rules/curve { Curve }
import ../rules/diagram { Eutectic, Fault, Shape, Slope, Spot }
import ../rules/regions { Region }
import ../rules/units { whole }
import ./frame { Frame, Point }
import ./rect { Rect }

pub data Plot { shape: Shape, frame: Frame }

pub type Boundary = liquidus | solidus | solvus

// A quadratic Bézier curve whose control point is halfway down, which is just what a Curve is. It
// goes on straight down from `bottom` for the length of its `tail`.
pub data Arc { top: Point, control: Point, bottom: Point, tail: F64 = 0.0 }

// Where its tail ends.
pub fn Arc.foot(self) -> Point { Point { ..@bottom, y: @bottom.y + @tail } }

// The point that's a fraction of the way down.
pub fn Arc.at(self, down: F64) -> Point {
  up = 1.0 - down
  Point {
    x: up * up * @top.x + 2.0 * up * down * @control.x + down * down * @bottom.x,
    y: up * @top.y + down * @bottom.y,
  }
}

pub fn Arc.down_at(self, y: F64) -> F64 { (y - @top.y) / (@bottom.y - @top.y) }

// Where it is at a height, or else its nearer end.
pub fn Arc.x_at(self, y: F64) -> F64 { @at(@down_at(y).clamp(0.0, 1.0)).x }

// The same line, cut off at a height or else carried on down to it.
fn Arc.ending_at(self, y: F64) -> Arc {
  if y >= @bottom.y { return Arc { ..self, tail: y - @bottom.y } }
  down = @down_at(y)
  Arc { top: @top, control: @top.toward(@control, down), bottom: @at(down) }
}

// A curve never doubles back, so between two heights it stays between its places at those.
fn Arc.crosses(self, rect: Rect) -> Bool {
  (upper, lower) = (@x_at(rect.top), @x_at(rect.bottom))
  not rect.is_clear_of(Rect {
    left: min(upper, lower),
    top: @top.y,
    right: max(upper, lower),
    bottom: @foot().y,
  })
}

// How far a point is from the part above its tail, to within a unit or two.
pub fn Arc.distance(self, point: Point) -> F64 {
  var least = @top.distance(point)
  for step in 1..=200 { least = min(least, @at(F64(step) / 200.0).distance(point)) }
  least
}

fn Arc.downward(self) -> Text {
  bend = "{@top.text()} Q {@control.text()} {@bottom.text()}"
  if @tail > 0.0 { "{bend} L {@foot().text()}" } else { bend }
}

fn Arc.upward(self) -> Text {
  bend = "{@bottom.text()} Q {@control.text()} {@top.text()}"
  if @tail > 0.0 { "{@foot().text()} L {bend}" } else { bend }
}

pub fn Arc.path(self) -> Text { "M {@downward()}" }

pub fn Plot.curve(self, boundary: Boundary, slope: Slope) -> Curve {
  match boundary {
    :liquidus => @shape.liquidus(slope)
    :solidus => @shape.solidus(slope)
    :solvus => @shape.solvus(slope)
  }
}

// A boundary as it's drawn. A solvus ends at the bottom of the axis, wherever its cold limit is.
pub fn Plot.arc(self, boundary: Boundary, slope: Slope) -> Arc {
  uncut = @uncut_arc(boundary, slope)
  if boundary == :solvus { uncut.ending_at(@frame.bottom()) } else { uncut }
}

// A boundary from one of its corners to the other, even if that's off the axis.
pub fn Plot.uncut_arc(self, boundary: Boundary, slope: Slope) -> Arc {
  curve = @curve(boundary, slope)
  top = @frame.point(slope.depth(curve.start), curve.top)
  bottom = @frame.point(slope.depth(curve.end), curve.bottom)
  pull = (1.0 + F64(curve.bow) / 100.0) / 2.0
  control = Point { x: top.x + (bottom.x - top.x) * pull, y: (top.y + bottom.y) / 2.0 }
  Arc { top, control, bottom }
}

pub fn Plot.at(self, spot: Spot) -> Point { @frame.point(spot.share, spot.temperature) }

pub fn Plot.eutectic(self, eutectic: Eutectic) -> Point { @at(@shape.eutectic(eutectic)) }

// The left and right ends of a eutectic's line.
pub fn Plot.ends(self, eutectic: Eutectic) -> (Point, Point) {
  (@arc(:solvus, eutectic.slope(:a)).top, @arc(:solvus, eutectic.slope(:b)).top)
}

pub fn Plot.eutectic_line(self, eutectic: Eutectic) -> Text {
  frame.polyline([@ends(eutectic).0, @ends(eutectic).1])
}

// The compound's line, from its peak to the bottom of the axis.
pub fn Plot.compound_line(self) -> Text {
  peak = @shape.compound().peak
  frame.polyline([@at(peak), @frame.point(peak.share, @shape.floor)])
}

pub fn Plot.area(self, region: Region) -> Text {
  corners = match region {
    :liquid => [
      @frame.point(0, @shape.ceiling).text(),
      @shape.eutectics().map(eutectic => @between(:liquidus, eutectic)).join(" L "),
      @frame.point(whole, @shape.ceiling).text(),
    ].join(" L ")
    :slush(slope) => "{@arc(:liquidus, slope).downward()} L {@arc(:solidus, slope).upward()}"
    :solid(solid) => [
      @arc(:solidus, solid.slope()).downward(),
      @arc(:solvus, solid.slope()).downward(),
      @frame.point(@shape.pure(solid).share, @shape.floor).text(),
    ].join(" L ")
    :two_solids(eutectic) => @between(:solvus, eutectic)
  }

  "M {corners} Z"
}

// Goes down a boundary on the left of a eutectic, and up the same one on its right.
fn Plot.between(self, boundary: Boundary, eutectic: Eutectic) -> Text {
  "{@arc(boundary, eutectic.slope(:a)).downward()} L {@arc(boundary, eutectic.slope(:b)).upward()}"
}

// The region that's drawn at a point. A pixel can be finer than the rules count, so this goes by
// the lines.
pub fn Plot.region_at(self, point: Point) -> Region {
  slope = @shape.slopes().first_where(it => {
    point.x < @frame.x(max(@shape.top(it).share, @shape.foot(it).share))
  }) else Slope.b

  eutectic = @shape.eutectic_of(slope)
  if point.y > @eutectic(eutectic).y {
    return if @is_outside(point, :solvus, slope) {
      :solid(slope.solid)
    } else {
      :two_solids(eutectic)
    }
  }

  if not @is_outside(point, :liquidus, slope) { return :liquid }
  if @is_outside(point, :solidus, slope) { :solid(slope.solid) } else { :slush(slope) }
}

// Whether a point is between a boundary and its side's edge.
fn Plot.is_outside(self, point: Point, boundary: Boundary, slope: Slope) -> Bool {
  x = @arc(boundary, slope).x_at(point.y)
  if slope.side == :a { point.x < x } else { point.x > x }
}

// Whether any boundary runs through a rectangle.
pub fn Plot.cuts(self, rect: Rect) -> Bool {
  @shape.eutectics().any(eutectic => rect.is_crossed(@ends(eutectic).0, @ends(eutectic).1))
    or @shape.slopes()
      .any(slope => Boundary.all.any(boundary => @arc(boundary, slope).crosses(rect)))
}

// The lines that a fault is about.
pub fn Plot.lines_in(self, fault: Fault) -> List<Text> {
  match fault {
    :melts_below_eutectic(slope) => [
      @arc(:liquidus, slope).path(),
      @eutectic_line(@shape.eutectic_of(slope)),
    ]
    :limit_meets_eutectic(slope) => @slush_lines(slope)
    :solidus_crosses_liquidus(side) => @slush_lines(side.slope())
    :dissolves_more_when_cold(side) => [@arc(:solvus, side.slope()).path()]
    :above_ceiling(_) => [@level(@shape.ceiling)]
    :below_floor(_) => [@level(@shape.floor)]
    :below_cold_limits(_) => [@level(@shape.cold_temperature)]
    :doubles_back | :share_out_of_range | :temperature_out_of_range => []
  }
}

fn Plot.slush_lines(self, slope: Slope) -> List<Text> {
  [@arc(:liquidus, slope).path(), @arc(:solidus, slope).path()]
}

fn Plot.level(self, temperature: Int) -> Text {
  frame.polyline([@frame.point(0, temperature), @frame.point(whole, temperature)])
}
