// Whether each question can be answered from its diagram, and has the answer that it shows.
// How near a reply has to be is in marking.tests.
import ../rules/cooling { Sample }
import ../rules/drawn { Distance, Dragged, one_eutectic_examples, system_of }
import ../rules/editing { Setting }
import ../rules/regions { region_at }
import ../rules/systems { Preset }
import ../rules/units { hundredths }
import ../rules/wording { phase_name, region_label }
import ./marking { number_of }
import ./paper { SetNumber, last_set, write }

test "each reading is what the diagram shows" (dragged: Dragged, number: SetNumber) {
  system = dragged.system()
  (diagram, shape) = (system.diagram, system.diagram.shape)
  for question in write(system, number) {
    (overall, temperature) = (question.overall, question.instant.temperature)
    region = region_at(diagram, overall, temperature)
    match question.topic {
      "Regions" => {
        expect question.answer.mark(region_label(system, region)) == :right

        // It can't be misread by 2% of both axes.
        (right, up) = (200 * each(-1, 1), (shape.ceiling - shape.floor) / 50 * each(-1, 1))
        expect region_at(diagram, overall + right, temperature + up + up.clamp(-1, 1)) == region
      }
      "Liquidus" => {
        expect region_at(diagram, overall, number_of(question) / 10) == :liquid
        expect region_at(diagram, overall, number_of(question) / 10 - 1) is :slush(_)
      }
      "Tie line" => {
        liquid = number_of(question)
        expect region_at(diagram, liquid, temperature) == :liquid and region is :slush(_)
        expect region_at(diagram, liquid + (overall - liquid).clamp(-1, 1), temperature) == region
      }
      "Eutectic" => {
        expect region_at(diagram, overall, number_of(question) / 10) is :slush(_)
        expect region_at(diagram, overall, number_of(question) / 10 - 1) is :two_solids(_)
      }
      "Phase rule" => {
        is_before = question.prompt.contains("before it starts")
        is_during = question.prompt.contains("during the pause")
        expect question.answer.text() == if is_before { "2" } else if is_during { "0" } else { "1" }
      }
      else => {}
    }
  }
}

test "each question names the solid that it's about" (dragged: Dragged, number: SetNumber) {
  system = dragged.system()
  for question in write(system, number) {
    sample = Sample { diagram: system.diagram, overall: question.overall }
    (first, second) =
      (phase_name(system, sample.first_solid()), phase_name(system, sample.second_solid()))
    match question.topic {
      "Liquidus" => expect question.working.ends_with("The crystals are {first}.")
      "Lever rule" | "Two solids" => expect question.prompt.contains("mass of {first} ")
      "Solvus" => {
        expect question.prompt.starts_with("Some {first} that")
        expect question.prompt.ends_with("turns into {second}?")
      }
      "Working backward" => {
        expect question.prompt.contains("grains of {first},")
        expect question.working.contains(if sample.slope().side == :a { " − 0." } else { " + 0." })
      }
      else => {}
    }
  }
}

test "a tie line that's too short to read has its ends given" (
  dragged: Dragged,
  number: SetNumber,
) {
  system = dragged.system()
  questions = write(system, number)
  question = questions.first_where(it => it.topic == "Lever rule") else return
  sample = Sample { diagram: system.diagram, overall: question.overall }
  mixture = sample.mixture(question.instant)
  length = (mixture.liquid.composition - mixture.portion(sample.first_solid()).composition).abs()
  is_given = question.prompt.contains("The tie line runs")
  expect is_given or length >= 1500
  expect is_given != questions.any(it => it.topic == "Tie line")
}

test "the liquid that's left can't be answered with the sample's own composition" {
  questions = write(Preset.plain.system(), 7)
  expect questions[1].prompt.starts_with("A melt of 70% B")
  expect not questions.any(it => it.topic == "Tie line" and it.answer.mark("70") == :right)
}

test "the questions keep off a liquidus that's nearly level, if the other one is clear" {
  // A now melts just 10 °C above the eutectic, on an axis of 1000 °C.
  diagram = Dragged { preset: :plain, moves: [(:melting_point(:a), -3900)] }.diagram()
  questions = write(system_of(diagram), each(1..=4))
  expect questions[1].topic == "Liquidus" and questions[1].overall > 6000
}

test "a short tie line isn't asked for by one question and given by another" {
  moves: List<(Setting, Distance)> = [(:limit(:a), 3000), (:limit(:b), -2000)]
  diagram = Dragged { preset: :plain, moves }.diagram()
  questions = write(system_of(diagram), 1)
  expect questions.any(question => question.prompt.contains("The tie line runs"))
  expect not questions.any(question => question.topic == "Tie line")
}

test "a tie line is only asked for if it can be read, and has to be" (
  dragged: Dragged,
  number: SetNumber,
) {
  system = dragged.system()
  questions = write(system, number)
  question = questions.first_where(it => it.topic == "Tie line") else return
  expect question.answer.mark(hundredths(question.overall)) == :wrong
  expect not questions.any(other => other.prompt.contains("The tie line runs"))

  // A ruler that's most of a pixel too high or too low still gives a right answer.
  (shape, slope) =
    (system.diagram.shape, Sample { diagram: system.diagram, overall: question.overall }.slope())
  ruler = question.instant.temperature + each(-1, 1) * ((shape.ceiling - shape.floor) / 600)
  reading = slope.depth(shape.liquidus(slope).depth_up(ruler))
  expect question.answer.mark(hundredths(reading)) == :right
}

test "the examples with one eutectic ask for a tie line in nearly every set" {
  preset = each(one_eutectic_examples)
  sets = List.filled_by(last_set, i => write(preset.system(), i + 1))
  without = sets.count(questions => not questions.any(question => question.topic == "Tie line"))
  expect without == if preset == :plain { 7 } else { 0 }
}

test "a tie line that's within a pixel of the eutectic line is given" {
  moves: List<(Setting, Distance)> = [
    (:melting_point(:a), -1173), (:eutectic_share(:only), 5813), (:floor, -2493),
    (:cold_temperature, -2493), (:eutectic_temperature(:only), -2911), (:limit(:a), 8244),
    (:ceiling, 7707), (:solidus_bow(:a), -56), (:liquidus_bow(:a), -53),
  ]
  diagram = Dragged { preset: :bismuth_cadmium, moves }.diagram()
  questions = write(system_of(diagram), 98)
  lever = questions.first_where(it => it.topic == "Lever rule") else panic("no lever rule")

  // That's 2.1 °C, on an axis of 1320 °C.
  expect lever.instant.temperature - diagram.shape.eutectic(:only).temperature == 21
  expect lever.prompt.contains("The tie line runs")
}

test "a tie line under 15% is given, however clear it is otherwise" {
  // The A side is steep, and 14% wide at its widest.
  moves: List<(Setting, Distance)> = [(:limit(:a), 2600), (:limit(:b), -2000)]
  diagram = Dragged { preset: :plain, moves }.diagram()
  questions = write(system_of(diagram), each(1..=20))
  expect questions.any(question => question.prompt.contains("The tie line runs"))
}

test "with a compound, a question that speaks of a eutectic says that it's its own sample's" (
  dragged: Dragged,
  number: SetNumber,
) {
  diagram = Dragged { ..dragged, gains_compound: true }.diagram()
  for question in write(system_of(diagram), number) {
    own = if question.overall < diagram.shape.compound().peak.share { "left" } else { "right" }
    expect not "{question.prompt} {question.working}".replace("{own} eutectic", "")
      .contains("eutectic")
  }
}
