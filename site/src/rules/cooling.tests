import ./drawn { Choice, Dragged }
import ./systems { Preset }
import ./units { whole }

const plain = Preset.plain.system().diagram

// Each change that a sample goes through, with its temperature.
pub fn story(diagram: Diagram, overall: Share) -> List<(Change, Int)> {
  Sample { diagram, overall }.milestones().map(it => (it.change, Int(it.temperature)))
}

test "a sample between the limits finishes freezing at the eutectic" {
  expect story(plain, 3000) == [(:starts_freezing, 6000), (:eutectic_freezes, 4000)]
  expect story(plain, 7000) == [(:starts_freezing, 4500), (:eutectic_freezes, 4000)]
  expect story(plain, 6000) == [(:eutectic_freezes, 4000)]
}

test "a sample outside the limits freezes as one solid, which may split later" {
  expect story(plain, 1200)
    == [(:starts_freezing, 7200), (:ends_freezing, 5600), (:precipitates, 2000)]
  expect story(plain, 300) == [(:starts_freezing, 7800), (:ends_freezing, 7400)]
  expect story(plain, 9000)
    == [(:starts_freezing, 5500), (:ends_freezing, 4000), (:precipitates, 4000)]
}

test "a pure substance only pauses at its melting point" {
  expect story(plain, 0) == [(:pure_freezes, 8000)]
    and story(plain, whole) == [(:pure_freezes, 6000)]
}

test "the milestones are just where the region changes" (dragged: Dragged, choice: Choice) {
  sample = dragged.sample(choice)
  var expected = Region.liquid, from = sample.start().temperature
  for milestone in sample.milestones() {
    // Only a sample that has just finished freezing is already in its next region.
    to = milestone.temperature + if milestone.change == :ends_freezing { 1 } else { 0 }
    if from >= to { expect_region(sample, from, to, expected) }
    expect to <= from + 1
    from = to - 1
    expected = match milestone.change {
      :starts_freezing => :slush(sample.slope())
      :ends_freezing | :pure_freezes => :solid(sample.slope().solid)
      :eutectic_freezes | :precipitates => :two_solids(sample.eutectic())
    }
  }

  expect_region(sample, from, sample.end().temperature, expected)
}

fn expect_region(sample: Sample, from: Int, to: Int, region: Region) {
  for step in 0..=20 {
    expect sample.region(from - (from - to) * step / 20) == region
  }
}

test "any diagram has a sample to show off" (dragged: Dragged) {
  (sample, instant) = showcase(dragged.diagram())
  expect sample.mixture(instant).overall == sample.overall
}
