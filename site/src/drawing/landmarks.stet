// The points in and near a region from which the search for its name's place starts. Distances are
// in the picture's units, in which a name is 18 high. A `down` is a fraction of a boundary's
// height, from its top.
import ../rules/cooling { widest_slope }
import ../rules/diagram { Solid }
import ../rules/regions { Region }
import ./frame { Point }
import ./plot { Plot }
import ./values { inward }

// A slush is widest at its foot, so its name goes just above the eutectic line. In a shallow slush
// that would be near the narrow top, so it stays in the lowest quarter.
const slush_rise = 24.0
const slush_least_down = 0.76

// A solid is widest at its limit, so its name goes just below the limit's number. If that's in the
// lowest quarter of the solvus, where it may have no width, the name goes beside the solidus.
const solid_drop = 52.0
const solvus_most_down = 0.75
const solidus_down = 0.7

// Two solids are named a little below halfway down, since the eutectic's numbers are at the top.
const two_solids_down = 0.55

// A point of a region, where it has the most room for writing.
pub fn heart_of(plot: Plot, region: Region) -> Point {
  frame = plot.frame
  match region {
    :liquid => {
      slope = widest_slope(plot.shape)
      lowest_peak =
        max(plot.arc(:liquidus, slope).top.y, plot.arc(:liquidus, plot.shape.facing(slope)).top.y)
      Point { x: plot.arc(:liquidus, slope).bottom.x, y: (frame.top() + lowest_peak) / 2.0 }
    }
    :slush(slope) => {
      (solidus, liquidus) = (plot.arc(:solidus, slope), plot.arc(:liquidus, slope))
      down = max(solidus.down_at(solidus.bottom.y - slush_rise), slush_least_down)
      solidus.at(down).toward(liquidus.at(down), 0.5)
    }
    :solid(solid) => {
      solvus = plot.arc(:solvus, solid.slope())
      down = solvus.down_at(solvus.top.y + solid_drop)
      border = if down <= solvus_most_down {
        solvus.at(down)
      } else {
        plot.arc(:solidus, solid.slope()).at(solidus_down)
      }

      inside_of(plot, solid, border)
    }
    :two_solids(eutectic) => {
      (left, right) = (plot.arc(:solvus, eutectic.slope(:a)), plot.arc(:solvus, eutectic.slope(:b)))
      y = left.top.y + two_solids_down * (frame.bottom() - left.top.y)
      Point { x: (left.x_at(y) + right.x_at(y)) / 2.0, y }
    }
  }
}

// In case a slush's heart is shut in, it has a dot below that and one above. Each is a `down`, and
// a fraction of the way across to the liquidus.
const spare_slush_dots = [(0.85, 0.7), (0.55, 0.5)]

// The points of a region that a leader may end at, from the best.
pub fn dots_in(plot: Plot, region: Region) -> List<Point> {
  var dots: List<Point> = [heart_of(plot, region)]
  if region is :slush(slope) {
    (solidus, liquidus) = (plot.arc(:solidus, slope), plot.arc(:liquidus, slope))
    for (down, across) in spare_slush_dots {
      dots.push(solidus.at(down).toward(liquidus.at(down), across))
    }
  }

  if region is :solid(solid) {
    dots.push(inside_of(plot, solid, plot.arc(:solvus, solid.slope()).at(solvus_most_down)))
  }

  dots
}

// Halfway from a point on a solid's border to the diagram's edge.
fn inside_of(plot: Plot, solid: Solid, border: Point) -> Point {
  border.toward(Point { ..border, x: plot.frame.x(plot.shape.pure(solid).share) }, 0.5)
}

// A cramped slush is named in the liquid, up and inward from its heart by enough to get past the
// liquidus. It needn't go higher than clears the melting point's number.
const past_liquidus_rise = 76.0
const past_liquidus_shift = 54.0
const above_melting_point = 46.0

// A cramped solid is named just across its solvus, with room for a leader.
const past_solvus_shift = 36.0

// Two cramped solids are named in the liquid, above their eutectic's handle and numbers.
const above_eutectic = 48.0

// Where to start looking for a place near a cramped region, and the region that it should be in.
pub fn beside(plot: Plot, region: Region, heart: Point) -> (Point, Region) {
  match region {
    :liquid => (heart, :liquid)
    :slush(slope) => {
      y = max(plot.arc(:liquidus, slope).top.y - above_melting_point, heart.y - past_liquidus_rise)
      (Point { x: heart.x + inward(slope.side) * past_liquidus_shift, y }, :liquid)
    }
    :solid(solid) => (
      Point { ..heart, x: heart.x + inward(solid.slope().side) * past_solvus_shift },
      :two_solids(plot.shape.eutectic_of(solid.slope())),
    )
    :two_solids(eutectic) =>
      (Point { ..heart, y: plot.eutectic(eutectic).y - above_eutectic }, :liquid)
  }
}
