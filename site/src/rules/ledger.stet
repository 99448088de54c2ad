// A mixture weighed out as a sample of 100 g. These are the figures that the page shows, so they're
// rounded in a way that still adds up.
import ./mixture { Mixture, most_parts }
import ./regions { Phase }
import ./units { Share, whole }

// Masses are in hundredths of a gram, which in 100 g is the same as hundredths of a percent.
pub data Entry { phase: Phase, composition: Share, mass: Int, mass_of_b: Int }

// Has an entry for each phase that's present.
pub fn weigh(mixture: Mixture) -> List<Entry> {
  claim never panics
  claim result.sum(entry => entry.mass) == whole
  claim result.sum(entry => entry.mass_of_b) == mixture.overall
  claim every phase: Phase {
    mixture.has(phase) == result.any(entry => entry.phase == phase)
  }

  claim every entry in result { is_true_to(entry, mixture) }

  // No phase holds more of B than it weighs.
  claim every entry in result { entry.mass_of_b <= entry.mass }

  (liquid, left, right) = (mixture.liquid, mixture.left, mixture.right)
  (masses, of_b) = round_columns(
    (liquid.parts * whole, left.parts * whole),
    (liquid.parts * liquid.composition, left.parts * left.composition),
    mixture.overall,
    mixture.parts(),
  )

  var entries = List<Entry>()
  if liquid.parts > 0 {
    entries.push(Entry {
      phase: :liquid,
      composition: liquid.composition,
      mass: masses.0,
      mass_of_b: of_b.0,
    })
  }

  if left.parts > 0 {
    entries.push(Entry {
      phase: :solid(mixture.eutectic.slope(:a).solid),
      composition: left.composition,
      mass: masses.1,
      mass_of_b: of_b.1,
    })
  }

  if right.parts > 0 {
    entries.push(Entry {
      phase: :solid(mixture.eutectic.slope(:b).solid),
      composition: right.composition,
      mass: masses.2,
      mass_of_b: of_b.2,
    })
  }

  entries
}

// Neither mass is negative, or as much as 0.01 g from its exact value.
spec fn is_true_to(entry: Entry, mixture: Mixture) -> Bool {
  (portion, parts) = (mixture.portion(entry.phase), mixture.parts())
  entry.composition == portion.composition
    and entry.mass >= 0
    and entry.mass_of_b >= 0
    and (entry.mass * parts - portion.parts * whole).abs() < parts
    and (entry.mass_of_b * parts - portion.parts * portion.composition).abs() < parts
}

// Rounds the three masses, and the B in each. It's given the first two of each, times `divisor`.
fn round_columns(
  mass: (Int, Int),
  b: (Int, Int),
  overall: Share,
  divisor: Int,
) -> ((Int, Int, Int), (Int, Int, Int)) {
  spec last_mass = whole * divisor - mass.0 - mass.1
  spec last_b = overall * divisor - b.0 - b.1
  proved require 0 < divisor <= most_parts
  proved require 0 <= b.0 <= mass.0 and 0 <= b.1 <= mass.1 and 0 <= last_b <= last_mass

  claim is_split(result.0, mass.0, mass.1, whole, divisor)
  claim is_split(result.1, b.0, b.1, overall, divisor)
  claim result.1.0 <= result.0.0 and result.1.1 <= result.0.1 and result.1.2 <= result.0.2

  masses = apportion(mass.0, mass.1, whole, divisor)
  (first, second, third) = apportion(b.0, b.1, overall, divisor)
  if second <= masses.1 { return (masses, (first, second, third)) }

  // The middle phase takes the rounding of both the others, so a trace of it can be left with too
  // much B. Then both of them have room for that, and it goes to one whose B was rounded down.
  if first * divisor < b.0 {
    (masses, (first + 1, second - 1, third))
  } else {
    (masses, (first, second - 1, third + 1))
  }
}

// Splits `total` into `first / divisor`, `second / divisor` and the rest. It rounds the running
// totals and not the pieces, so that nothing is lost.
fn apportion(first: Int, second: Int, total: Share, divisor: Int) -> (Int, Int, Int) {
  spec third = total * divisor - first - second
  proved require 0 < divisor <= most_parts and first >= 0 and second >= 0 and third >= 0

  claim is_split(result, first, second, total, divisor)

  one = (first + divisor / 2) / divisor
  two = (first + second + divisor / 2) / divisor
  (one, two - one, total - two)
}

spec fn is_split(
  pieces: (Int, Int, Int),
  first: Int,
  second: Int,
  total: Int,
  divisor: Int,
) -> Bool {
  pieces.0 + pieces.1 + pieces.2 == total
    and is_near(pieces.0, first, divisor)
    and is_near(pieces.1, second, divisor)
    and is_near(pieces.2, total * divisor - first - second, divisor)
}

spec fn is_near(rounded: Int, exact: Int, divisor: Int) -> Bool {
  rounded >= 0 and (rounded * divisor - exact).abs() < divisor and (exact > 0 or rounded == 0)
}

// A phase's share of the mass, as the ledger shows it.
pub fn share_of(mixture: Mixture, phase: Phase) -> Int {
  weigh(mixture).filter(entry => entry.phase == phase).sum(entry => entry.mass)
}
