// Finds a place for each region's name.
import ../rules/regions { Region }
import ./frame { Point }
import ./plot { Plot }
import ./values { inward }

// `inside` is a point of the region. If the name doesn't fit there, it's written at `outside`, with
// a line between the two.
pub data Label { inside: Point, outside: Point? }

const letter_width = 9.0
const line_height = 27.0

// A row of a region, and the room that there is for writing on it.
data Row { left: Point, right: Point, height: F64 }

fn Row.middle(self) -> Point { Point { x: (@left.x + @right.x) / 2.0, y: @left.y } }

// Gives none for a solid that dissolves nothing, since its region is only the diagram's edge.
pub fn place(plot: Plot, region: Region, text: Str) -> Label? {
  if region is :solid(side) and plot.shape.flank(side).limit == 0 { return none }
  row = widest_row(plot, region)
  width = F64(text.char_count()) * letter_width + 10.0
  fits = (row.right.x - row.left.x).abs() >= width and row.height >= line_height
  if fits or region == :liquid { return Label { inside: row.middle(), outside: none } }
  Label { inside: row.middle(), outside: beside(plot, region, row.middle(), width) }
}

fn widest_row(plot: Plot, region: Region) -> Row {
  (frame, eutectic) = (plot.frame, plot.eutectic())
  match region {
    :liquid => {
      lowest_peak = max(plot.arc(:liquidus, :a).top.y, plot.arc(:liquidus, :b).top.y)
      x = eutectic.x.clamp(frame.left + 12.0, frame.right() - 12.0)
      middle = Point { x, y: (frame.top() + lowest_peak) / 2.0 }
      Row { left: middle, right: middle, height: eutectic.y - frame.top() }
    }
    :slush(side) => {
      (solidus, liquidus) = (plot.arc(:solidus, side), plot.arc(:liquidus, side))
      down = max(solidus.down_at(eutectic.y - 24.0), 0.76)
      height = (eutectic.y - solidus.top.y) * 0.56
      Row { left: solidus.at(down), right: liquidus.at(down), height }
    }
    :solid(side) => {
      solvus = plot.arc(:solvus, side)
      solidus = plot.arc(:solidus, side)
      right = if solvus.down_at(eutectic.y + 52.0) <= 0.6 {
        solvus.at(solvus.down_at(eutectic.y + 52.0))
      } else {
        solidus.at(0.7)
      }

      Row { left: Point { ..right, x: frame.x(side.depth(0)) }, right, height: line_height }
    }
    :two_solids => {
      (left, right) = (plot.arc(:solvus, :a).at(0.55), plot.arc(:solvus, :b).at(0.55))
      Row { left, right, height: frame.bottom() - eutectic.y }
    }
  }
}

// A clear spot near a cramped region. For a slush, that's in the liquid above it.
fn beside(plot: Plot, region: Region, inside: Point, width: F64) -> Point {
  spot = match region {
    :slush(side) => Point {
      x: inside.x + inward(side) * 54.0,
      y: max(plot.arc(:liquidus, side).top.y - 54.0, inside.y - 90.0),
    }
    :solid(side) => Point { x: inside.x + inward(side) * 36.0, y: inside.y }
    else => Point { x: inside.x, y: plot.eutectic().y - 48.0 }
  }

  frame = plot.frame
  half = min(width, frame.right() - frame.left) / 2.0
  Point {
    x: min(max(spot.x, frame.left + half), frame.right() - half),
    y: spot.y.clamp(frame.top() + 10.0, frame.bottom() - 10.0),
  }
}
