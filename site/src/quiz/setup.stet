// Chooses the numbers that a set of questions is about.
import random { Rng }
import ../rules/cooling { Instant, Sample, widest_slope, width }
import ../rules/diagram { Shape, Slope }
import ../rules/systems { System }
import ../rules/units { Temperature, percent, whole }

// A reading may be off by a fiftieth of its axis.
pub const reading_error = 50
pub const share_error = whole / reading_error

// `sample` starts to freeze at `first_crystals`, and reaches the eutectic with some liquid left.
// `slushy` is a temperature between the two, unless they're too close. `grams` is its mass.
pub data Setup {
  system: System,
  sample: Sample,
  first_crystals: Temperature,
  slushy: Temperature?,
  grams: Int,
}

// The stretch of the eutectic line that's under a slope, from left to right.
pub fn stretch(shape: Shape, slope: Slope) -> (Int, Int) {
  (limit, eutectic) = (shape.limit(slope), shape.foot(slope).share)
  (min(limit, eutectic), max(limit, eutectic))
}

fn is_wide(shape: Shape, slope: Slope) -> Bool { width(shape, slope) >= 25 * percent }

fn is_steep(shape: Shape, slope: Slope) -> Bool {
  6 * (shape.top(slope).temperature - shape.foot(slope).temperature) >= shape.ceiling - shape.floor
}

// The slope that's preferred, unless it's too narrow or too flat to read well.
pub fn readable_slope(shape: Shape, preferred: Slope) -> Slope {
  [preferred, shape.facing(preferred)].first_where(it => is_wide(shape, it) and is_steep(shape, it))
    else widest_slope(shape)
}

// Whether a student can be left to read the sample's tie line at an instant in its slush. They
// can't if it's short, if the liquidus is nearly level, if an end could be mistaken for the sample,
// or if it's within a pixel or two of the eutectic line.
pub fn Setup.can_read_tie_line(self, instant: Instant) -> Bool {
  (shape, mixture) = (@sample.diagram.shape, @sample.mixture(instant))
  arms = [mixture.liquid, mixture.portion(@sample.first_solid())].map(
    end => (end.composition - @sample.overall).abs()
  )
  arms.sum() >= 15 * percent
    and arms.all(arm => arm > share_error)
    and is_steep(shape, @sample.slope())
    and 200 * (instant.temperature - @sample.foot().temperature) >= shape.ceiling - shape.floor
}

pub fn choose(system: System, edit rng: Rng) -> Setup {
  shape = system.diagram.shape
  (low, high) = stretch(shape, readable_slope(shape, if rng.chance(0.5) { :a } else { :b }))
  overall = round_between(low, high, edit rng) else panic("a stretch is at least 1% wide")
  sample = Sample { diagram: system.diagram, overall }
  first_crystals = sample.milestones()[0].temperature
  slushy = round_between(sample.foot().temperature, first_crystals, edit rng)
  Setup { system, sample, first_crystals, slushy, grams: 50 * rng.between(3, 10) }
}

// A number that's well inside a range, and as round as can be while leaving a few to choose from.
pub fn round_between(low: Int, high: Int, edit rng: Rng) -> Int? {
  luck = rng.below(1000)
  margin = max((high - low) / 5, 1)
  for step in [500, 100, 50, 10, 5, 1] {
    first = (low + margin).ceil_div(step)
    count = (high - margin).floor_div(step) - first + 1
    if count >= 3 { return (first + luck * count / 1000) * step }
  }

  none
}
