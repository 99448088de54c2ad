// A mixture weighed out as a sample. These are the figures that the page shows, so they're rounded
// in a way that still adds up.
import ./mixture { Mixture, most_parts }
import ./regions { Phase }
import ./units { Mass, Share, hundred_grams, most_mass, whole }

// Masses are in hundredths of a gram, which in 100 g is the same as hundredths of a percent.
pub data Entry { phase: Phase, composition: Share, mass: Int, mass_of_b: Int }

// Has an entry for each phase that's present.
pub fn weigh(mixture: Mixture, mass: Mass = hundred_grams) -> List<Entry> {
  claim never panics
  claim result.sum(entry => entry.mass) == mass

  // The B adds up to the sample's own, to the nearest 0.01 g, however far it has cooled.
  claim result.sum(entry => entry.mass_of_b) == (mass * mixture.overall + whole / 2) / whole
  claim every phase: Phase {
    mixture.has(phase) == result.any(entry => entry.phase == phase)
  }

  claim every entry in result { is_true_to(entry, mixture, mass) }

  // No phase holds more of B than it weighs, and pure B holds nothing else.
  claim every entry in result { entry.mass_of_b <= entry.mass }
  claim every entry in result {
    if mixture.overall == whole or (entry.phase == :solid(:b) and entry.composition == whole) {
      entry.mass_of_b == entry.mass
    }
  }

  (liquid, left, right) = (mixture.liquid, mixture.left, mixture.right)
  exact = column(mixture, mass, (whole, whole, whole))
  exact_b = column(mixture, mass, (liquid.composition, left.composition, right.composition))
  (masses, of_b) = round_columns(exact, exact_b, mixture.parts() * whole)
  prove exact_b.0 + exact_b.1 + exact_b.2 == mass * mixture.overall * mixture.parts()
  proof common_factor_cancels(
    of_b[0] + of_b[1] + of_b[2],
    mass * mixture.overall,
    whole,
    mixture.parts(),
  )

  var entries = List<Entry>()
  if liquid.parts > 0 {
    entries.push(Entry {
      phase: :liquid,
      composition: liquid.composition,
      mass: masses[0],
      mass_of_b: of_b[0],
    })
  }

  if left.parts > 0 {
    entries.push(Entry {
      phase: :solid(mixture.eutectic.slope(:a).solid),
      composition: left.composition,
      mass: masses[1],
      mass_of_b: of_b[1],
    })
  }

  if right.parts > 0 {
    entries.push(Entry {
      phase: :solid(mixture.eutectic.slope(:b).solid),
      composition: right.composition,
      mass: masses[2],
      mass_of_b: of_b[2],
    })
  }

  entries
}

// Neither mass is negative, or as much as 0.01 g from its exact value.
spec fn is_true_to(entry: Entry, mixture: Mixture, mass: Mass) -> Bool {
  (portion, parts) = (mixture.portion(entry.phase), mixture.parts())
  entry.composition == portion.composition
    and entry.mass >= 0
    and entry.mass_of_b >= 0
    and (entry.mass * parts - portion.parts * mass).abs() < parts
    and (entry.mass_of_b * parts * whole - portion.parts * mass * portion.composition).abs()
      < parts * whole
}

// An exact mass for the liquid, the left solid and the right solid, each times a divisor. In a
// large sample that's partway through a pause, they're too large for an Int.
type Column = (i128, i128, i128)

// The mass of some share of each phase. The divisor is the mixture's parts times `whole`.
fn column(mixture: Mixture, mass: Mass, shares: (Share, Share, Share)) -> Column {
  (
    i128(mixture.liquid.parts) * mass * shares.0,
    i128(mixture.left.parts) * mass * shares.1,
    i128(mixture.right.parts) * mass * shares.2,
  )
}

// Rounds the three masses, and the B in each.
fn round_columns(mass: Column, b: Column, divisor: Int) -> ([Int; 3], [Int; 3]) {
  proved require 0 < divisor <= most_parts * whole
  proved require 0 <= b.0 <= mass.0 and 0 <= b.1 <= mass.1 and 0 <= b.2 <= mass.2
  proved require mass.0 + mass.1 + mass.2 <= most_mass * divisor
  proved require (mass.0 + mass.1 + mass.2) % divisor == 0

  claim never panics
  claim is_split(result.0, mass, divisor) and is_split(result.1, b, divisor)
  claim every i in 0..3 { result.1[i] <= result.0[i] }
  claim if b.2 == mass.2 { result.1[2] == result.0[2] }

  // If the B comes to a whole number, only the left solid's is ever mended.
  spec rough = apportion(mass, divisor)
  spec rough_b = apportion(b, divisor)
  spec spare = if rough_b[1] > rough[1] { 1 } else { 0 }
  spec to_liquid = if rough_b[0] * divisor < b.0 { spare } else { 0 }
  claim if (b.0 + b.1 + b.2) % divisor == 0 {
    result.0[0] == rough[0]
      and result.0[1] == rough[1]
      and result.0[2] == rough[2]
      and result.1[0] == rough_b[0] + to_liquid
      and result.1[1] == rough_b[1] - spare
  }

  var masses = apportion(mass, divisor), of_b = apportion(b, divisor)
  total = of_b[0] + of_b[1] + of_b[2]

  // The columns were rounded apart, so either solid can have more B than it weighs, and pure B
  // less.
  of_b[1] = min(of_b[1], masses[1])
  of_b[2] = if b.2 == mass.2 { masses[2] } else { min(of_b[2], masses[2]) }

  // That can leave the total 0.01 g out. A phase whose B was rounded the same way makes up for it.
  excess = of_b[0] + of_b[1] + of_b[2] - total
  b_errors = errors(of_b, b, divisor)
  if excess > 0 {
    of_b[if b_errors[1] > 0 { 1 } else { 0 }] -= 1
  }

  if excess >= 0 { return (masses, of_b) }
  if first_phase(i => b_errors[i] < 0 and of_b[i] < masses[i]) is some(taker) {
    of_b[taker] += 1
    return (masses, of_b)
  }

  // None of those has room for more B, so one of them takes it with 0.01 g of another's mass.
  mass_errors = errors(masses, mass, divisor)
  taker = first_phase(i => b_errors[i] < 0) else panic("some B was rounded down")
  giver = first_phase(i => mass_errors[i] > 0 and of_b[i] < masses[i])
    else panic("some mass was rounded up")
  masses[giver] -= 1
  masses[taker] += 1
  of_b[taker] += 1
  (masses, of_b)
}

fn first_phase(suits: fn(Int) -> Bool) -> Int? {
  if suits(0) { 0 } else if suits(1) { 1 } else if suits(2) { 2 } else { none }
}

// How far each figure has been rounded up, times `divisor`.
fn errors(rounded: [Int; 3], exact: Column, divisor: Int) -> [i128; 3] {
  [
    i128(rounded[0]) * divisor - exact.0,
    i128(rounded[1]) * divisor - exact.1,
    i128(rounded[2]) * divisor - exact.2,
  ]
}

// Rounds the running totals and not the pieces, so that nothing is lost.
fn apportion(exact: Column, divisor: Int) -> [Int; 3] {
  proved require 0 < divisor <= most_parts * whole
  proved require exact.0 >= 0 and exact.1 >= 0 and exact.2 >= 0
  proved require exact.0 + exact.1 + exact.2 <= most_mass * divisor

  claim is_split(result, exact, divisor)

  one = nearest(exact.0, divisor)
  two = nearest(exact.0 + exact.1, divisor)
  [one, two - one, nearest(exact.0 + exact.1 + exact.2, divisor) - two]
}

// A half goes up.
fn nearest(exact: i128, divisor: Int) -> Int {
  proved require 0 < divisor <= most_parts * whole and 0 <= exact <= most_mass * divisor

  claim 0 <= result <= most_mass and is_nearest(result, exact, divisor)

  Int((exact + divisor / 2) / divisor)
}

spec fn is_split(pieces: [Int; 3], exact: Column, divisor: Int) -> Bool {
  is_nearest(pieces[0] + pieces[1] + pieces[2], exact.0 + exact.1 + exact.2, divisor)
    and is_near(pieces[0], exact.0, divisor)
    and is_near(pieces[1], exact.1, divisor)
    and is_near(pieces[2], exact.2, divisor)
}

spec fn is_nearest(rounded: Int, exact: Int, divisor: Int) -> Bool {
  -divisor < 2 * (rounded * divisor - exact) <= divisor
}

proof fn common_factor_cancels(rounded: Int, exact: Int, divisor: Int, factor: Int) {
  require exact >= 0 and divisor > 0 and factor > 0
  require is_nearest(rounded, exact * factor, divisor * factor)

  claim rounded == (exact + divisor / 2) / divisor
}

spec fn is_near(rounded: Int, exact: Int, divisor: Int) -> Bool {
  rounded >= 0 and (rounded * divisor - exact).abs() < divisor and (exact > 0 or rounded == 0)
}

// A phase's share of the mass, as the ledger shows it.
pub fn share_of(mixture: Mixture, phase: Phase) -> Int {
  weigh(mixture).filter(entry => entry.phase == phase).sum(entry => entry.mass)
}

// In 100 g, whose masses are also the percentages, the figures come from rounding the running
// totals. If the left solid then has more B than it weighs, 0.01 g goes to the liquid if that's
// short of it, or else to the right solid.
pub proof fn hundred_grams_round_by_running_totals(mixture: Mixture) {
  spec liquid = mixture.liquid
  spec left = mixture.left
  spec parts = mixture.parts()
  spec liquid_b = liquid.parts * liquid.composition
  spec mass_one = (liquid.parts * whole + parts / 2) / parts
  spec mass_two = ((liquid.parts + left.parts) * whole + parts / 2) / parts
  spec b_one = (liquid_b + parts / 2) / parts
  spec b_two = (liquid_b + left.parts * left.composition + parts / 2) / parts
  spec spare = if b_two - b_one > mass_two - mass_one { 1 } else { 0 }
  spec to_liquid = if b_one * parts < liquid_b { spare } else { 0 }
  spec exact = column(mixture, hundred_grams, (whole, whole, whole))
  spec exact_b = column(
    mixture,
    hundred_grams,
    (liquid.composition, left.composition, mixture.right.composition),
  )
  spec rounded = round_columns(exact, exact_b, parts * whole)
  claim rounded.0[0] == mass_one and rounded.0[1] == mass_two - mass_one
  claim rounded.1[0] == b_one + to_liquid and rounded.1[1] == b_two - b_one - spare

  (rough, rough_b) = (apportion(exact, parts * whole), apportion(exact_b, parts * whole))
  prove (exact_b.0 + exact_b.1 + exact_b.2) % (parts * whole) == 0
  common_factor_cancels(rough[0], liquid.parts * whole, parts, whole)
  common_factor_cancels(rough[0] + rough[1], (liquid.parts + left.parts) * whole, parts, whole)
  common_factor_cancels(rough_b[0], liquid_b, parts, whole)
  common_factor_cancels(
    rough_b[0] + rough_b[1],
    liquid_b + left.parts * left.composition,
    parts,
    whole,
  )
}
