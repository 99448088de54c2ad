// The numbers that a textbook prints at a diagram's corners, and where each one goes.
import ../rules/diagram { Side }
import ../rules/units { share_text, temperature_text }
import ./frame { Point }
import ./plot { Plot }
import ./rect { Rect, text_width }

const font_size = 12.0

// A corner's number starts at `at` and runs inward from its `side`. The eutectic's is centered.
pub data Value { text: Text, at: Point, side: Side? }

pub fn Value.rect(self) -> Rect {
  width = text_width(@text, font_size)
  shift = @side.map(side => inward(side) * width / 2.0) else 0.0
  Rect.around(Point { ..@at, x: @at.x + shift }, width, font_size + 6.0)
}

pub fn corner_values(plot: Plot) -> List<Value> {
  shape = plot.shape
  var values = List<Value>()
  for side in Side.all {
    (flank, solvus) = (shape.flank(side), plot.arc(:solvus, side))
    peak = plot.arc(:liquidus, side).top
    values.push(beside(peak, side, -11.0, temperature_text(flank.melts_at)))
    if flank.limit > 0 {
      values.push(beside(solvus.top, side, limit_drop(plot), share_text(side.depth(flank.limit))))
    }

    if flank.cold_limit > 0 {
      values.push(beside(solvus.bottom, side, -11.0, share_text(side.depth(flank.cold_limit))))
    }
  }

  text = "{share_text(shape.eutectic_share)}, {temperature_text(shape.eutectic_temperature)}"
  values.push(Value { text, at: eutectic_spot(plot), side: none })
  values
}

fn beside(corner: Point, side: Side, drop: F64, text: Text) -> Value {
  Value { text, at: Point { x: corner.x + inward(side) * 9.0, y: corner.y + drop }, side }
}

// The direction from a side's edge toward the middle.
pub fn inward(side: Side) -> F64 {
  if side == :a { 1.0 } else { -1.0 }
}

// How far below the eutectic line the limits are written. They go above if the axis is too near.
fn limit_drop(plot: Plot) -> F64 {
  if plot.frame.bottom() - plot.eutectic().y < 46.0 { -16.0 } else { 16.0 }
}

// Where the eutectic's own numbers go. They take a second row if a limit's are in the way.
fn eutectic_spot(plot: Plot) -> Point {
  x = plot.eutectic().x.clamp(plot.frame.left + 56.0, plot.frame.right() - 56.0)
  is_crowded = Side.all.any(side => {
    plot.shape.flank(side).limit > 0 and (plot.arc(:solvus, side).top.x - x).abs() < 100.0
  })

  Point { x, y: plot.eutectic().y + limit_drop(plot) * if is_crowded { 2.0 } else { 1.1 } }
}
