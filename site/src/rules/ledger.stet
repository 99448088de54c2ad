// A mixture weighed out as a sample of 100 g. These are the figures that the page shows, so they're
// rounded in a way that still adds up.
import ./mixture { Mixture, most_parts }
import ./regions { Phase }
import ./units { Share, whole }

// Masses are in hundredths of a gram, which in 100 g is the same as hundredths of a percent.
pub data Entry { phase: Phase, composition: Share, mass: Int, mass_of_b: Int }

// Has an entry for each phase that's present.
pub fn weigh(mixture: Mixture) -> List<Entry> {
  claim never panics
  claim result.sum(entry => entry.mass) == whole
  claim result.sum(entry => entry.mass_of_b) == mixture.overall
  claim every phase: Phase {
    mixture.has(phase) == result.any(entry => entry.phase == phase)
  }

  claim every entry in result { is_true_to(entry, mixture) }

  // No phase holds more of B than it weighs.
  claim every entry in result { entry.mass_of_b <= entry.mass }

  (liquid, a, b) = (mixture.liquid, mixture.a, mixture.b)
  masses = apportion(liquid.parts * whole, a.parts * whole, whole, mixture.parts())
  of_b = apportion(
    liquid.parts * liquid.composition,
    a.parts * a.composition,
    mixture.overall,
    mixture.parts(),
  )

  var entries = List<Entry>()
  if liquid.parts > 0 {
    entries.push(Entry {
      phase: :liquid,
      composition: liquid.composition,
      mass: masses.0,
      mass_of_b: of_b.0,
    })
  }

  if a.parts > 0 {
    entries.push(Entry {
      phase: :solid(:a),
      composition: a.composition,
      mass: masses.1,
      mass_of_b: of_b.1,
    })
  }

  if b.parts > 0 {
    entries.push(Entry {
      phase: :solid(:b),
      composition: b.composition,
      mass: masses.2,
      mass_of_b: of_b.2,
    })
  }

  entries
}

// Neither mass is negative, or as much as 0.01 g from its exact value.
spec fn is_true_to(entry: Entry, mixture: Mixture) -> Bool {
  (portion, parts) = (mixture.portion(entry.phase), mixture.parts())
  entry.composition == portion.composition
    and entry.mass >= 0
    and entry.mass_of_b >= 0
    and (entry.mass * parts - portion.parts * whole).abs() < parts
    and (entry.mass_of_b * parts - portion.parts * portion.composition).abs() < parts
}

// Splits `total` into `first / divisor`, `second / divisor` and the rest. It rounds the running
// totals and not the pieces, so that nothing is lost.
fn apportion(first: Int, second: Int, total: Share, divisor: Int) -> (Int, Int, Int) {
  spec third = total * divisor - first - second
  proved require 0 < divisor <= most_parts and first >= 0 and second >= 0 and third >= 0

  claim result.0 + result.1 + result.2 == total
  claim is_near(result.0, first, divisor) and is_near(result.1, second, divisor)
  claim is_near(result.2, third, divisor)

  one = (first + divisor / 2) / divisor
  two = (first + second + divisor / 2) / divisor
  (one, two - one, total - two)
}

spec fn is_near(rounded: Int, exact: Int, divisor: Int) -> Bool {
  rounded >= 0 and (rounded * divisor - exact).abs() < divisor and (exact > 0 or rounded == 0)
}

// A phase's share of the mass, as the ledger shows it.
pub fn share_of(mixture: Mixture, phase: Phase) -> Int {
  weigh(mixture).filter(entry => entry.phase == phase).sum(entry => entry.mass)
}
