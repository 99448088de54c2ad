import json
import ./cooling { Instant, Sample, story }
import ./drawn { system_of }
import ./editing { outcome, slide, straightened, typed }
import ./ledger { weigh }
import ./mixture { Progress }
import ./regions { Phase, region_at }
import ./systems { Preset, System }
import ./units { Temperature }

const example = Preset.plain_compound.system().diagram

const alpha = Phase.solid(:a)
const beta = Phase.solid(:b)
const gamma = Phase.solid(:compound)

// Each phase's mass and composition.
fn amounts(
  overall: Share,
  temperature: Temperature,
  progress: Progress = 0,
) -> List<(Phase, Int, Int)> {
  weigh(Sample { diagram: example, overall }.mixture(Instant { temperature, progress }))
    .map(entry => (entry.phase, entry.mass, Int(entry.composition)))
}

test "a sample left of the compound cools through the left eutectic" {
  expect story(example, 2000) == [(:starts_freezing, 6500), (:eutectic_freezes, 5000)]
  expect amounts(2000, 5750) == [(:liquid, 5556, 3000), (alpha, 4444, 750)]
  expect amounts(2000, 5000) == [(:liquid, 3333, 4000), (alpha, 6667, 1000)]
  expect amounts(2000, 5000, progress: 1000) == [(alpha, 8000, 1000), (gamma, 2000, 6000)]
  expect amounts(2000, 2500) == [(alpha, 7407, 600), (gamma, 2593, 6000)]
}

test "a sample right of the compound cools through the right eutectic" {
  expect story(example, 7000) == [(:starts_freezing, 5500), (:eutectic_freezes, 4000)]
  expect amounts(7000, 4750) == [(:liquid, 6667, 7500), (gamma, 3333, 6000)]
  expect amounts(7000, 4000) == [(:liquid, 5000, 8000), (gamma, 5000, 6000)]
  expect amounts(7000, 2000) == [(gamma, 7297, 6000), (beta, 2703, 9700)]
  expect region_at(example, 5900, 4500) == :two_solids(:left)
  expect region_at(example, 6100, 4500) == :slush(:right_of_peak)
}

test "the compound freezes like a pure substance, and its neighbors don't" {
  expect story(example, 6000) == [(:pure_freezes, 7000)]
  expect amounts(6000, 7000, progress: 500) == [(:liquid, 5000, 6000), (gamma, 5000, 6000)]
  expect amounts(6000, each(5000, 4000, 3000), progress: 500) == [(gamma, 10_000, 6000)]
  expect story(example, 5999) == [(:starts_freezing, 6999), (:eutectic_freezes, 5000)]
  expect amounts(5999, 5000) == [(:liquid, 5, 4000), (gamma, 9995, 6000)]
}

test "each eutectic mixture only pauses, and at its own temperature" {
  expect story(example, 4000) == [(:eutectic_freezes, 5000)]
    and story(example, 8000) == [(:eutectic_freezes, 4000)]
  expect amounts(8000, 4000, progress: 1000) == [(gamma, 4286, 6000), (beta, 5714, 9500)]
}

test "the solid that comes out of an end solid is the compound" {
  expect story(example, 600)
    == [(:starts_freezing, 7550), (:ends_freezing, 6200), (:precipitates, 2500)]
  expect amounts(600, 0) == [(alpha, 9310, 200), (gamma, 690, 6000)]
}

test "each point stops short of the one that's in its way" {
  expect outcome(example, :compound_share, 9900)
    == (7900, some(:limit_meets_eutectic(:right_of_peak)))
  expect outcome(example, :compound_share, 100)
    == (4100, some(:limit_meets_eutectic(:left_of_peak)))
  expect outcome(example, :melting_point(:compound), 0)
    == (5010, some(:melts_below_eutectic(:left_of_peak)))
  expect outcome(example, :melting_point(:compound), 20_000)
    == (9990, some(:above_ceiling(:compound)))
  expect outcome(example, :eutectic_temperature(:left), 9000)
    == (6990, some(:melts_below_eutectic(:left_of_peak)))
  expect outcome(example, :eutectic_temperature(:right), 9000)
    == (5990, some(:melts_below_eutectic(:b)))
  expect outcome(example, :eutectic_temperature(:left), -500) == (10, some(:below_floor(:left)))
  expect outcome(example, :eutectic_share(:left), 0) == (1100, some(:limit_meets_eutectic(:a)))
  expect outcome(example, :eutectic_share(:right), 0)
    == (6100, some(:limit_meets_eutectic(:right_of_peak)))
  expect outcome(example, :limit(:b), 0) == (8100, some(:limit_meets_eutectic(:b)))
  expect outcome(example, :floor, 9000) == (3990, some(:below_floor(:right)))
}

test "an end of the diagram may melt below the eutectic on the far side of the compound" {
  expect outcome(example, :melting_point(:b), 0) == (4010, some(:melts_below_eutectic(:b)))
}

test "a typed peak or eutectic makes room for itself, and the colder eutectic holds the cold limits" {
  expect typed(example, :melting_point(:compound), 12_000).shape.ceiling == 12_500
  lowered = typed(example, :eutectic_temperature(each(:left, :right)), -1000).shape
  expect (lowered.floor, lowered.cold_temperature) == (-1500, -1500)
  expect typed(example, :cold_temperature, each(4500, 5500)) fails :below_cold_limits(:right)
}

test "the compound's lines are straightened with the others" {
  bent = slide(example, :liquidus_bow(each(:left_of_peak, :right_of_peak)), 40).diagram
  expect bent != example and straightened(bent) == example
}

test "a compound reads back from JSON, unless it's out of order or has a third eutectic" {
  system = system_of(example)
  text = json.encode(system)
  expect json.try_decode<System>(text) == system
  expect json.try_decode<System>(text.replace(`"share":6000`, `"share":8500`)) is none
  third = `"eutectic_share":5000,"eutectic_temperature":3000,"compound"`
  expect json.try_decode<System>(text.replace(`"compound"`, third)) is none
}

test "a new compound and its eutectics are evenly spaced between the limits" {
  plain = Preset.plain.system().diagram
  middle = Compound {
    left: Spot { share: 3800, temperature: 4000 },
    peak: Spot { share: 5500, temperature: 7000 },
    right: Spot { share: 7300, temperature: 4000 },
  }

  expect with_compound(plain).shape == Shape { ..plain.shape, middle: :compound(middle) }
}

test "a compound needs 4% between the limits" {
  narrowed = typed(Preset.plain.system().diagram, :limit(:a), 5850)
  expect with_compound(typed(narrowed, :limit(:b), 6250)).shape.compound().peak.share == 6050
  expect with_compound(typed(narrowed, :limit(:b), 6249)) fails NoRoom {}
}

test "a new compound only straightens the lines that would cross" {
  bent = typed(typed(Preset.plain.system().diagram, :liquidus_bow(:a), -60), :liquidus_bow(:b), 30)
  shape = with_compound(bent).shape
  expect (shape.a.liquidus_bow, shape.b.liquidus_bow) == (0, 30)
}

test "the colder eutectic outlasts the compound" {
  expect without_compound(example).shape.eutectic(:only) == Spot { share: 8000, temperature: 4000 }
  colder = typed(example, :eutectic_temperature(:left), 3000)
  expect without_compound(colder).shape.eutectic(:only) == Spot { share: 4000, temperature: 3000 }
}
