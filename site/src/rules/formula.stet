// Finds a compound's formula from its composition and the two molar masses.
import ./units { MolarMass, Share, percent, whole }

pub type Count = Int where 1 <= it <= 6

// AₘBₙ.
pub data Formula { m: Count, n: Count }

// What a formula is worked out from.
pub data Analysis { share: Share, mass_a: MolarMass, mass_b: MolarMass }

pub fn Analysis.molar_mass(self, formula: Formula) -> Int {
  formula.m * @mass_a + formula.n * @mass_b
}

// How far a formula's composition is from the compound's, times its molar mass.
fn Analysis.miss(self, formula: Formula) -> Int {
  (@share * @molar_mass(formula) - whole * formula.n * @mass_b).abs()
}

// The nearer of two formulas is better, and in a tie the one with fewer parts is.
fn Analysis.prefers(self, one: Formula, other: Formula) -> Bool {
  (its, others) = (@miss(one) * @molar_mass(other), @miss(other) * @molar_mass(one))
  its < others or (its == others and one.m + one.n < other.m + other.n)
}

fn Analysis.nearest(self) -> Formula {
  claim every other: Formula { not @prefers(other, result) }

  var best = Formula { m: 1, n: 1 }
  for i in 0..36 {
    invariant every other: Formula {
      if place_of(other) < i { not @prefers(other, best) }
    }

    next = Formula { m: i / 6 + 1, n: i % 6 + 1 }
    if @prefers(next, best) {
      prove every other: Formula { @prefers(other, best) or not @prefers(other, next) } by {
        preference_carries_over(self, other, next, best)
      }

      best = next
    }
  }

  best
}

spec fn place_of(formula: Formula) -> Int { 6 * (formula.m - 1) + formula.n - 1 }

proof fn preference_carries_over(analysis: Analysis, x: Formula, y: Formula, z: Formula) {
  claim if analysis.prefers(x, y) and analysis.prefers(y, z) { analysis.prefers(x, z) }

  fractions_keep_order(
    (analysis.miss(x), analysis.molar_mass(x)),
    (analysis.miss(y), analysis.molar_mass(y)),
    (analysis.miss(z), analysis.molar_mass(z)),
  )
}

proof fn fractions_keep_order(x: (Int, Int), y: (Int, Int), z: (Int, Int)) {
  require x.1 > 0 and y.1 > 0 and z.1 > 0

  spec first = y.0 * x.1 - x.0 * y.1
  spec second = z.0 * y.1 - y.0 * z.1
  spec both = z.0 * x.1 - x.0 * z.1

  claim if first >= 0 and second >= 0 { both >= 0 and (both > 0) == (first > 0 or second > 0) }

  // The whole gap is the sum of the two gaps, over a common denominator.
  prove both * y.1 == first * z.1 + second * x.1
}

// The nearest formula, unless it's more than half a percentage point off.
pub fn Analysis.formula(self) -> Formula? {
  claim never panics
  claim if result is some(found) {
    @fits(found) and every other: Formula { @is_as_good(found, other) }
  }

  // It never says that none fits when one does, and never gives A₄B₂ for A₂B.
  claim if result is none {
    every other: Formula { not @fits(other) }
  }

  claim if result is some(found) {
    every factor in 2..=6 { found.m % factor != 0 or found.n % factor != 0 }
  }

  best = @nearest()
  prove every other: Formula { @fits(best) or not @fits(other) } by {
    the_nearer_fits_too(self, best, other)
  }

  prove every factor in 2..=6 { best.m % factor != 0 or best.n % factor != 0 } by {
    if best.m % factor == 0 and best.n % factor == 0 {
      a_multiple_loses(self, Formula { m: best.m / factor, n: best.n / factor }, best, factor)
    }
  }

  if @miss(best) <= percent / 2 * @molar_mass(best) { best } else { none }
}

// The formula's percentage of B by mass is within 0.5 of the compound's.
spec fn Analysis.fits(self, formula: Formula) -> Bool {
  (of_a, of_b) = (formula.m * @mass_a, formula.n * @mass_b)
  (@share - 50) * (of_a + of_b) <= 10_000 * of_b <= (@share + 50) * (of_a + of_b)
}

// It's at least as near to the compound, and if it's no nearer it has no more parts.
spec fn Analysis.is_as_good(self, one: Formula, other: Formula) -> Bool {
  (its_b, others_b) = (one.n * @mass_b, other.n * @mass_b)
  (its_all, others_all) = (one.m * @mass_a + its_b, other.m * @mass_a + others_b)
  its_gap = (@share * its_all - 10_000 * its_b).abs() * others_all
  others_gap = (@share * others_all - 10_000 * others_b).abs() * its_all
  its_gap <= others_gap and (its_gap < others_gap or one.m + one.n <= other.m + other.n)
}

proof fn the_nearer_fits_too(analysis: Analysis, nearer: Formula, other: Formula) {
  claim if analysis.fits(other) and not analysis.prefers(other, nearer) { analysis.fits(nearer) }

  fractions_keep_order(
    (analysis.miss(nearer), analysis.molar_mass(nearer)),
    (analysis.miss(other), analysis.molar_mass(other)),
    (50, 1),
  )
}

// It has the same composition, and more parts.
proof fn a_multiple_loses(analysis: Analysis, simple: Formula, multiple: Formula, factor: Int) {
  require 2 <= factor <= 6, multiple.m == factor * simple.m and multiple.n == factor * simple.n

  claim analysis.prefers(simple, multiple)
}
