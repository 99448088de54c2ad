import ./mixture { Progress, mixture_at }
import ./systems { Preset }
import ./units { Temperature }

const plain = Preset.plain.system().diagram

// Each phase's mass, composition and mass of B.
fn figures(
  overall: Share,
  temperature: Temperature,
  progress: Progress = 0,
) -> List<(Phase, Int, Int, Int)> {
  weigh(mixture_at(plain, overall, temperature, progress))
    .map(entry => (entry.phase, entry.mass, Int(entry.composition), entry.mass_of_b))
}

test "one phase is the whole sample" {
  expect figures(3000, 9000) == [(:liquid, 10_000, 3000, 3000)]
  expect figures(9800, 3000) == [(:solid(:b), 10_000, 9800, 9800)]
}

test "there's more of the phase whose end of the tie line is nearer" {
  expect figures(2100, 5000) == [(:liquid, 2000, 4500, 900), (:solid(:a), 8000, 1500, 1200)]
  expect figures(8500, 5000) == [(:liquid, 6667, 8000, 5333), (:solid(:b), 3333, 9500, 3167)]
  expect figures(3250, 2000) == [(:solid(:a), 7500, 1200, 900), (:solid(:b), 2500, 9400, 2350)]
}

test "the eutectic liquid freezes into three parts of A's solid and four of B's" {
  expect figures(4800, 4000, progress: 0)
    == [(:liquid, 7000, 6000, 4200), (:solid(:a), 3000, 2000, 600)]
  expect figures(4800, 4000, progress: 500)
    == [(:liquid, 3500, 6000, 2100), (:solid(:a), 4500, 2000, 900), (:solid(:b), 2000, 9000, 1800)]
  expect figures(4800, 4000, progress: 1000)
    == [(:solid(:a), 6000, 2000, 1200), (:solid(:b), 4000, 9000, 3600)]
}

test "a pure substance freezes at its melting point" {
  expect figures(0, 8000, progress: 250) == [(:liquid, 7500, 0, 0), (:solid(:a), 2500, 0, 0)]
  expect figures(10_000, 6000, progress: 1000) == [(:solid(:b), 10_000, 10_000, 10_000)]
}

test "a sample at a solubility limit is solid by the eutectic temperature" {
  expect figures(2000, 4000, progress: 500) == [(:solid(:a), 10_000, 2000, 2000)]
}

test "a trace of α doesn't hold more tin than it weighs" {
  // There's 0.009 g of α here, just after the eutectic starts to freeze.
  entries = weigh(mixture_at(Preset.lead_tin.system().diagram, 9750, 1830, 24))
  expect entries[1].phase == :solid(:a) and entries[1].mass_of_b <= entries[1].mass
}
