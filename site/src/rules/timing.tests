import ./drawn { Choice, Dragged }
import ./systems { Preset }
import ./units { Share }

fn plain(overall: Share) -> Sample { Sample { diagram: Preset.plain.system().diagram, overall } }

fn pause_length(sample: Sample) -> Text {
  temperature = sample.pause() else return "none"
  ended = time_of(sample, Instant { temperature, progress: finished })
  (ended - time_of(sample, Instant { temperature })).to_fixed(4)
}

test "a pause is as long as there's liquid to freeze" {
  expect [6000, 4000, 7500, 3000, 2000, 0].map(overall => pause_length(plain(overall)))
    == ["0.4500", "0.2250", "0.2250", "0.1125", "none", "0.4500"]
}

test "the cooling slows when crystals appear, and picks up once all is solid" {
  sample = plain(1200)
  slopes = [8000, 7100, 4000].map(temperature => {
    colder = time_of(sample, Instant { temperature: temperature - 100 })
    (colder - time_of(sample, Instant { temperature })).to_fixed(4)
  })

  // From 710 to 700 °C the solid goes from 1.5 parts in 9 to 3 in 10, which adds 0.06.
  expect slopes == ["0.0055", "0.0655", "0.0055"]
}

test "time runs from 0 to 1, and nothing melts again on the way" (
  dragged: Dragged,
  choice: Choice,
) {
  sample = dragged.sample(choice)
  instants = outline(sample)
  expect time_of(sample, instants[0]) == 0.0 and instants.last() == sample.end()
  expect time_of(sample, sample.end()) == 1.0
  for i in 1..instants.size {
    (earlier, later) = (sample.mixture(instants[i - 1]), sample.mixture(instants[i]))
    expect later.fraction(:liquid) <= earlier.fraction(:liquid)
    expect time_of(sample, instants[i]) >= time_of(sample, instants[i - 1])
  }
}

test "an instant is found from its time" (dragged: Dragged, choice: Choice, tick: u8) {
  (sample, time) = (dragged.sample(choice), F64(tick) / 256.0)
  instant = instant_at(sample, time)
  expect time_of(sample, instant) <= time < time_of(sample, after(sample, instant))
}
