// The lines and areas of a diagram, as SVG paths.
import ../rules/curve { Curve }
import ../rules/diagram { Shape, Side }
import ../rules/regions { Region }
import ../rules/units { whole }
import ./frame { Frame, Point }

pub data Plot { shape: Shape, frame: Frame }

pub type Boundary = liquidus | solidus | solvus

// A quadratic Bézier curve whose control point is halfway down, which is just what a Curve is.
pub data Arc { top: Point, control: Point, bottom: Point }

// The point that's a fraction of the way down.
pub fn Arc.at(self, down: F64) -> Point {
  up = 1.0 - down
  Point {
    x: up * up * @top.x + 2.0 * up * down * @control.x + down * down * @bottom.x,
    y: up * @top.y + down * @bottom.y,
  }
}

fn Arc.downward(self) -> Text { "{@top.text()} Q {@control.text()} {@bottom.text()}" }

fn Arc.upward(self) -> Text { "{@bottom.text()} Q {@control.text()} {@top.text()}" }

pub fn Arc.path(self) -> Text { "M {@downward()}" }

fn Plot.curve(self, boundary: Boundary, side: Side) -> Curve {
  match boundary {
    :liquidus => @shape.liquidus(side)
    :solidus => @shape.solidus(side)
    :solvus => @shape.solvus(side)
  }
}

pub fn Plot.arc(self, boundary: Boundary, side: Side) -> Arc {
  curve = @curve(boundary, side)
  top = @frame.point(side.depth(curve.start), curve.top)
  bottom = @frame.point(side.depth(curve.end), curve.bottom)
  pull = (1.0 + F64(curve.bow) / 100.0) / 2.0
  control = Point { x: top.x + (bottom.x - top.x) * pull, y: (top.y + bottom.y) / 2.0 }
  Arc { top, control, bottom }
}

pub fn Plot.eutectic(self) -> Point {
  @frame.point(@shape.eutectic_share, @shape.eutectic_temperature)
}

pub fn Plot.eutectic_line(self) -> Text {
  frame.polyline([@arc(:solvus, :a).top, @arc(:solvus, :b).top])
}

pub fn Plot.area(self, region: Region) -> Text {
  corners = match region {
    :liquid => [
      @frame.point(0, @shape.ceiling).text(),
      @arc(:liquidus, :a).downward(),
      @arc(:liquidus, :b).upward(),
      @frame.point(whole, @shape.ceiling).text(),
    ].join(" L ")
    :slush(side) => "{@arc(:liquidus, side).downward()} L {@arc(:solidus, side).upward()}"
    :solid(side) => [
      @arc(:solidus, side).downward(),
      @arc(:solvus, side).downward(),
      @frame.point(side.depth(0), @shape.floor).text(),
    ].join(" L ")
    :two_solids => "{@arc(:solvus, :a).downward()} L {@arc(:solvus, :b).upward()}"
  }

  "M {corners} Z"
}
