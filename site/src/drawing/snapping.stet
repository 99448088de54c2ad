// Where the sample lands when it's put down on the diagram.
import ../rules/units { snap, whole }
import ./frame { Point, nearest }
import ./grips { share_step, temperature_step }
import ./plot { Plot }

// How near, in the picture's units, the sample has to come to a eutectic or the peak to land on it.
const snap_reach = 3.0

// The composition and temperature for a point. They're round numbers, or a eutectic's or the
// compound's own if it's near them. A point that's off the plot gives numbers that are too.
pub fn landing(plot: Plot, point: Point) -> (Int, Int) {
  (frame, shape) = (plot.frame, plot.shape)
  var spots = shape.eutectics().map(eutectic => shape.eutectic(eutectic))
  if shape.middle is :compound(compound) { spots.push(compound.peak) }
  spot = spots.min_by(it => nearest(100.0 * (point.x - frame.x(it.share)).abs()))
    else panic("there's a eutectic")
  is_on_spot = (point.x - frame.x(spot.share)).abs() < snap_reach
  share = if is_on_spot { Int(spot.share) } else { snap(frame.share_at(point.x), share_step) }

  // The other side's eutectic temperature means nothing to it.
  level = if is_on_spot { spot } else { shape.foot(shape.slope_at(share.clamp(0, whole))) }
  if (point.y - frame.y(level.temperature)).abs() < snap_reach { return (share, level.temperature) }
  (share, snap(frame.temperature_at(point.y), temperature_step))
}
