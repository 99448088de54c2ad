// Chooses the numbers that a set of questions is about.
import random { Rng }
import ../rules/cooling { Instant, Sample, widest_slope, width }
import ../rules/diagram { Shape, Slope }
import ../rules/systems { System }
import ../rules/units { Temperature, percent, whole }
import ./marking { share_error }

// `sample` starts to freeze at `first_crystals`, and reaches the eutectic with some liquid left.
// `slushy` is a temperature between the two, unless they're too close. `grams` is its mass.
// The last question has a sample of its own, under the `second_slope`.
pub data Setup {
  system: System,
  sample: Sample,
  first_crystals: Temperature,
  slushy: Temperature?,
  grams: Int,
  second_slope: Slope,
}

// The stretch of the eutectic line that's under a slope, from left to right.
pub fn stretch(shape: Shape, slope: Slope) -> (Int, Int) {
  (limit, eutectic) = (shape.limit(slope), shape.foot(slope).share)
  (min(limit, eutectic), max(limit, eutectic))
}

// With a compound there are twice as many slopes to share the axis.
fn is_wide(shape: Shape, slope: Slope) -> Bool {
  width(shape, slope) * shape.slopes().size >= whole / 2
}

fn is_steep(shape: Shape, slope: Slope) -> Bool {
  6 * (shape.top(slope).temperature - shape.foot(slope).temperature) >= shape.ceiling - shape.floor
}

fn is_readable(shape: Shape, slope: Slope) -> Bool {
  is_wide(shape, slope) and is_steep(shape, slope)
}

// The slope that's preferred, unless it's too narrow or too flat to read well.
fn readable_slope(shape: Shape, preferred: Slope) -> Slope {
  [preferred, shape.facing(preferred)].first_where(it => is_readable(shape, it))
    else widest_slope(shape)
}

// Either pair has both sides of a compound, and both γ and an end solid.
const pairs: List<List<Slope>> = [[:a, :right_of_peak], [:left_of_peak, :b]]

// The slopes that the sets on a compound take in turn: the better pair, and any others that read
// well.
fn rota(shape: Shape) -> List<Slope> {
  ranked = pairs.sorted_by(pair => {
    (-pair.count(it => is_readable(shape, it)), -min(width(shape, pair[0]), width(shape, pair[1])))
  })

  ranked[0] + ranked[1].filter(it => is_readable(shape, it))
}

// The slopes for a set's main sample, and for its last question.
fn choose_slopes(shape: Shape, set_number: Int, edit rng: Rng) -> (Slope, Slope) {
  if shape.has_compound() {
    slopes = rota(shape)
    return (slopes[(set_number - 1) % slopes.size], slopes[set_number % slopes.size])
  }

  first = readable_slope(shape, if rng.chance(0.5) { :a } else { :b })
  (first, readable_slope(shape, shape.facing(first)))
}

// Whether a student can be left to read the sample's tie line at an instant in its slush. They
// can't if it's short, if the liquidus is nearly level, if an end could be mistaken for the sample,
// or if it's within a pixel or two of the eutectic line.
pub fn Setup.can_read_tie_line(self, instant: Instant) -> Bool {
  (shape, mixture) = (@sample.diagram.shape, @sample.mixture(instant))
  arms = [mixture.liquid, mixture.portion(@sample.first_solid())].map(
    end => (end.composition - @sample.overall).abs()
  )
  arms.sum() >= 15 * percent
    and arms.all(arm => arm > share_error)
    and is_steep(shape, @sample.slope())
    and 200 * (instant.temperature - @sample.foot().temperature) >= shape.ceiling - shape.floor
}

pub fn choose(system: System, set_number: Int, edit rng: Rng) -> Setup {
  shape = system.diagram.shape
  (slope, second_slope) = choose_slopes(shape, set_number, edit rng)
  (low, high) = stretch(shape, slope)
  overall = round_between(low, high, edit rng) else panic("a stretch is at least 1% wide")
  sample = Sample { diagram: system.diagram, overall }
  first_crystals = sample.milestones()[0].temperature
  slushy = round_between(sample.foot().temperature, first_crystals, edit rng)
  Setup { system, sample, first_crystals, slushy, grams: 50 * rng.between(3, 10), second_slope }
}

// A number that's well inside a range, and as round as can be while leaving a few to choose from.
pub fn round_between(low: Int, high: Int, edit rng: Rng) -> Int? {
  luck = rng.below(1000)
  margin = max((high - low) / 5, 1)
  for step in [500, 100, 50, 10, 5, 1] {
    first = (low + margin).ceil_div(step)
    count = (high - margin).floor_div(step) - first + 1
    if count >= 3 { return (first + luck * count / 1000) * step }
  }

  none
}
