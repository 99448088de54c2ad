import ./drawn { Choice, Dragged }
import ./mixture { Progress, mixture_at, pause_of }
import ./systems { Preset }
import ./units { Temperature }

const plain = Preset.plain.system().diagram

// Each phase's mass, composition and mass of B.
fn figures(
  overall: Share,
  temperature: Temperature,
  progress: Progress = 0,
) -> List<(Phase, Int, Int, Int)> {
  weigh(mixture_at(plain, overall, temperature, progress))
    .map(entry => (entry.phase, entry.mass, Int(entry.composition), entry.mass_of_b))
}

test "one phase is the whole sample" {
  expect figures(3000, 9000) == [(:liquid, 10_000, 3000, 3000)]
  expect figures(9800, 3000) == [(:solid(:b), 10_000, 9800, 9800)]
}

test "there's more of the phase whose end of the tie line is nearer" {
  expect figures(2100, 5000) == [(:liquid, 2000, 4500, 900), (:solid(:a), 8000, 1500, 1200)]
  expect figures(8500, 5000) == [(:liquid, 6667, 8000, 5333), (:solid(:b), 3333, 9500, 3167)]
  expect figures(3250, 2000) == [(:solid(:a), 7500, 1200, 900), (:solid(:b), 2500, 9400, 2350)]
}

test "the eutectic liquid freezes into three parts of A's solid and four of B's" {
  expect figures(4800, 4000, progress: 0)
    == [(:liquid, 7000, 6000, 4200), (:solid(:a), 3000, 2000, 600)]
  expect figures(4800, 4000, progress: 500)
    == [(:liquid, 3500, 6000, 2100), (:solid(:a), 4500, 2000, 900), (:solid(:b), 2000, 9000, 1800)]
  expect figures(4800, 4000, progress: 1000)
    == [(:solid(:a), 6000, 2000, 1200), (:solid(:b), 4000, 9000, 3600)]
}

test "a pure substance freezes at its melting point" {
  expect figures(0, 8000, progress: 250) == [(:liquid, 7500, 0, 0), (:solid(:a), 2500, 0, 0)]
  expect figures(10_000, 6000, progress: 1000) == [(:solid(:b), 10_000, 10_000, 10_000)]
}

test "a sample at a solubility limit is solid by the eutectic temperature" {
  expect figures(2000, 4000, progress: 500) == [(:solid(:a), 10_000, 2000, 2000)]
}

test "a trace of α doesn't hold more tin than it weighs" {
  // There's 0.009 g of α here, just after the eutectic starts to freeze.
  entries = weigh(mixture_at(Preset.lead_tin.system().diagram, 9750, 1830, 24))
  expect entries[1].phase == :solid(:a) and entries[1].mass_of_b <= entries[1].mass
}

// Each phase's mass and mass of B.
fn weighed(mixture: Mixture, mass: Mass) -> List<(Int, Int)> {
  weigh(mixture, mass).map(entry => (entry.mass, entry.mass_of_b))
}

test "another mass is weighed from the exact amounts, and not from the rounded percentages" {
  // Two thirds is liquid with 80% of B, and the rest has 95%.
  mixture = mixture_at(plain, 8500, 5000, 0)
  expect weighed(mixture, 1_000_000) == [(666_667, 533_333), (333_333, 316_667)]
  expect weighed(mixture, 1280) == [(853, 683), (427, 405)]

  // The 0.085 g of B counts as 0.09 g, and the solid has no room for the odd 0.01 g.
  expect weighed(mixture, 10) == [(7, 6), (3, 3)]
}

test "the largest sample can be weighed partway through a pause" {
  expect weighed(mixture_at(plain, 4800, 4000, 500), 1_000_000)
    == [(350_000, 210_000), (450_000, 90_000), (200_000, 180_000)]
}

// Its solids are pure, and its eutectic is at 40%.
const bismuth_cadmium = Preset.bismuth_cadmium.system().diagram

test "when both columns end in a half, pure B gets the mass that its B needs" {
  // That's 9.375 g of bismuth and 3.125 g of cadmium.
  cold = mixture_at(bismuth_cadmium, 2500, bismuth_cadmium.shape.floor, 0)
  expect weighed(cold, 1250) == [(937, 0), (313, 313)]
}

// Small masses are the hardest to round, so this tries each of them.
test "at any mass the rows add up, and are each near their exact values" (
  dragged: Dragged,
  choice: Choice,
  progress: Progress,
  large: Mass,
) {
  sample = dragged.sample(choice)
  shape = sample.diagram.shape
  temperature = pause_of(shape, sample.overall) else shape.floor
  mixture = mixture_at(sample.diagram, sample.overall, temperature, progress)
  for mass in List.filled_by(200, i => 10 + i) + [large] {
    entries = weigh(mixture, mass)
    expect entries.sum(entry => entry.mass) == mass
    expect entries.sum(entry => entry.mass_of_b) == (mass * sample.overall + 5000) / 10_000
    for entry in entries {
      exact = F64(mass) * mixture.fraction(entry.phase)
      expect (F64(entry.mass) - exact).abs() < 1.0
      expect (F64(entry.mass_of_b) - exact * F64(entry.composition) / 10_000.0).abs() < 1.0
      expect 0 <= entry.mass_of_b <= entry.mass
      if entry.composition == whole { expect entry.mass_of_b == entry.mass }
    }
  }
}
