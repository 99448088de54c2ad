// Worksheets get printed and links get shared, so a diagram has to go on giving the same amounts,
// steps, questions and answers. These tests hold them to fixed fingerprints. If one fails,
// something that a user sees has changed, so only replace a fingerprint if that was the aim.
import json
import random { Rng }
import ./quiz/marking { widest_tolerance }
import ./quiz/paper { SetNumber, last_set, write }
import ./rules/cooling { Instant, Sample, showcase }
import ./rules/drawn { one_eutectic_examples }
import ./rules/ledger { weigh }
import ./rules/story { chapters }
import ./rules/systems { Preset, System }
import ./rules/texture { texture_at }
import ./rules/units { whole }
import ./rules/wording { phase_name }

fn fingerprint(lines: [Text]) -> Int {
  var hash = 0
  for byte in lines.join("\n").bytes { hash = (hash * 257 + byte) % 1_000_000_007 }
  hash
}

fn questions(system: System, number: SetNumber) -> List<Text> {
  write(system, number).map(it => {
    marking = match it.answer {
      :quantity(quantity) => "{widest_tolerance(quantity)}"
      :choice(options, _) => options.join(" | ")
      :ratio(_) => panic("only a compound has a formula")
    }

    "{it.prompt} {it.answer.text()} {marking} {it.working} {it.overall} {it.instant.temperature}"
  })
}

fn coolings(system: System) -> List<Text> {
  shape = system.diagram.shape
  (shown, at) = showcase(system.diagram)
  var lines: List<Text> = ["{shown.overall} {at.temperature}"]
  for overall in 0..=whole by 500 {
    sample = Sample { diagram: system.diagram, overall }
    told = chapters(system, overall)
    lines.append(told.map(chapter => "{chapter.instant.temperature} {chapter.text}"))
    tenths = List.filled_by(10, i => shape.floor + (shape.ceiling - shape.floor) * i / 10)
    for temperature in tenths + told.map(chapter => Int(chapter.instant.temperature)) {
      instant = Instant { temperature, progress: 400 }
      texture = texture_at(sample, instant)
      lines.push("{texture.grains} {texture.eutectic} {texture.specks}")
      for entry in weigh(sample.mixture(instant)) {
        lines.push("{phase_name(system, entry.phase)} {entry.composition} {entry.mass}")
      }
    }
  }

  lines
}

test "each example with one eutectic keeps its coolings, and every one of its sets of questions" {
  prints = one_eutectic_examples.map(preset => {
    system = preset.system()
    sets = List.filled_by(last_set, i => fingerprint(questions(system, i + 1)))
    fingerprint(coolings(system) + sets.map(print => "{print}"))
  })

  expect prints == [998186334, 764056419, 569201322, 742958121, 225734529, 9412646, 691979323]
}

fn written_flank(edit rng: Rng) -> Text {
  limit = max(rng.between(-1000, 4000), 0)
  json.fill(
    `{"melts_at":?,"limit":?,"cold_limit":?,"liquidus_bow":?,"solidus_bow":?,"solvus_bow":?}`,
    rng.between(4000, 9000),
    limit,
    rng.between(0, limit),
    rng.between(-90, 90),
    rng.between(-90, 90),
    rng.between(-90, 90),
  )
}

// A diagram as a link or a saved copy has it. Not all of them are legal.
fn written(edit rng: Rng) -> Text {
  flanks = `"a":` + written_flank(edit rng) + `,"b":` + written_flank(edit rng)
  diagram = json.fill(
    `{"eutectic_share":?,"eutectic_temperature":?,"cold_temperature":?,"floor":?,"ceiling":?}`,
    rng.between(0, whole),
    rng.between(1000, 5000),
    rng.between(-1000, 1500),
    rng.between(-1000, 1500),
    rng.between(8500, 12_000),
  )

  `{"name_a":"A","name_b":"B","diagram":` + diagram.replace(`}`, ",{flanks}\}") + `}`
}

test "varied links and saved diagrams keep their coolings, their questions and their written form" {
  var rng = random.new(1), prints = List<Text>()
  for i in 0..400 {
    system = json.try_decode<System>(written(edit rng)) else continue
    lines = coolings(system) + questions(system, i % last_set + 1) + [json.encode(system)]
    prints.push("{fingerprint(lines)}")
  }

  expect prints.size == 193 and fingerprint(prints) == 414694169
}

// These go through each pause too, where there are three phases to round.
fn tables(system: System) -> List<Text> {
  shape = system.diagram.shape
  var lines = List<Text>()
  for overall in 0..=whole by 125 {
    sample = Sample { diagram: system.diagram, overall }
    tenths = List.filled_by(10, i => shape.floor + (shape.ceiling - shape.floor) * i / 10)
    var instants = tenths.map(temperature => Instant { temperature })
    if sample.pause() is some(temperature) {
      for progress in 0..=1000 by 8 { instants.push(Instant { temperature, progress }) }
    }

    for instant in instants {
      for entry in weigh(sample.mixture(instant)) {
        lines.push("{entry.mass} {entry.composition} {entry.mass_of_b}")
      }
    }
  }

  lines
}

test "every example keeps its tables for 100 g" {
  expect Preset.all.map(preset => fingerprint(tables(preset.system()))) == [
    37857991, 379698209, 942650044, 808181601, 678862901, 669925469, 477672706, 925706094,
    828969849,
  ]
}
