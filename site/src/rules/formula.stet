// Finds a compound's formula from its composition and the two molar masses.
import ./units { MolarMass, Share, percent, whole }

pub type Count = Int where 1 <= it <= 6

// AₘBₙ.
pub data Formula { m: Count, n: Count }

// What a formula is worked out from.
pub data Analysis { share: Share, mass_a: MolarMass, mass_b: MolarMass }

pub fn Analysis.molar_mass(self, formula: Formula) -> Int {
  formula.m * @mass_a + formula.n * @mass_b
}

// How far a formula's composition is from the compound's, times its molar mass.
fn Analysis.miss(self, formula: Formula) -> Int {
  (@share * @molar_mass(formula) - whole * formula.n * @mass_b).abs()
}

// The nearer of two formulas is better, and in a tie the one with fewer parts is.
fn Analysis.prefers(self, one: Formula, other: Formula) -> Bool {
  (its, others) = (@miss(one) * @molar_mass(other), @miss(other) * @molar_mass(one))
  its < others or (its == others and one.m + one.n < other.m + other.n)
}

fn Analysis.nearest(self) -> Formula {
  var best = Formula { m: 1, n: 1 }
  for m in 1..=6 {
    for n in 1..=6 {
      if @prefers(Formula { m, n }, best) { best = Formula { m, n } }
    }
  }

  best
}

// The nearest formula, unless it's more than half a percentage point off. It's in lowest terms,
// since a multiple of a formula ties with it and has more parts.
pub fn Analysis.formula(self) -> Formula? {
  best = @nearest()
  if @miss(best) <= percent / 2 * @molar_mass(best) { best } else { none }
}
