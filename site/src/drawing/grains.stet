// A field of cells for the microscope's picture. A crystal grows from a seed until it fills its
// cell.
import random
import ./frame { Point, polyline }

pub const width = 340.0
pub const height = 150.0

const columns = 5
const rows = 2

// A cell is the part of the field that's nearer to its seed than to any other.
pub data Cell { seed: Point, corners: List<Point> }

pub const cells: List<Cell> = divide_field()

fn divide_field() -> List<Cell> {
  var rng = random.new(7), seeds = List<Point>()
  for i in 0..columns * rows {
    x = (F64(i % columns) + 0.1 + 0.8 * rng.float()) * width / F64(columns)
    y = (F64(i / columns) + 0.1 + 0.8 * rng.float()) * height / F64(rows)
    seeds.push(Point { x, y })
  }

  seeds.map(seed => cell_of(seed, seeds))
}

fn cell_of(seed: Point, seeds: [Point]) -> Cell {
  var corners: List<Point> = [
    Point { x: 0.0, y: 0.0 },
    Point { x: width, y: 0.0 },
    Point { x: width, y: height },
    Point { x: 0.0, y: height },
  ]
  for other in seeds {
    if other != seed { corners = nearer_part(corners, seed, other) }
  }

  Cell { seed, corners }
}

// Cuts off the part of a polygon that's nearer to `other` than to `seed`.
fn nearer_part(corners: [Point], seed: Point, other: Point) -> List<Point> {
  excesses = corners.map(corner => corner.distance(seed).pow(2.0) - corner.distance(other).pow(2.0))
  var kept = List<Point>()
  for i, corner in corners {
    next = (i + 1) % corners.size
    if excesses[i] <= 0.0 { kept.push(corner) }
    if excesses[i] * excesses[next] < 0.0 {
      kept.push(corner.toward(corners[next], excesses[i] / (excesses[i] - excesses[next])))
    }
  }

  kept
}

// The outline of a crystal that covers a fraction of the cell's area.
pub fn Cell.crystal(self, fraction: F64) -> List<Point> {
  @corners.map(corner => @seed.toward(corner, fraction.sqrt()))
}

pub fn outlines(some_cells: [Cell], fraction: F64) -> Text {
  some_cells.map(cell => "{polyline(cell.crystal(fraction))} Z").join(" ")
}
