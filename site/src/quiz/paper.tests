import ../rules/cooling { Instant, Sample }
import ../rules/drawn { Distance, Dragged }
import ../rules/systems { Preset }
import ../rules/texture { texture_at }
import ../rules/timing { time_of }

fn answers(questions: [Question]) -> List<Text> {
  questions.map(question => "{question.topic}: {question.answer.text()}")
}

test "the first set on the plain diagram, worked out by hand" {
  questions = write(Preset.plain.system(), 1)
  expect questions[0].prompt.ends_with("90% B at 250 °C?")
  expect questions[2].prompt.starts_with("The melt of 75% B has cooled to 440 °C.")
  expect questions[4].prompt.ends_with("during the pause in its cooling?")
  expect answers(questions[..5]) == [
    "Regions: α + β", "Liquidus: 475 °C", "Tie line: 68% B", "Eutectic: 400 °C", "Phase rule: 0",
  ]
}

test "the sums of that set, worked out by hand" {
  questions = write(Preset.plain.system(), 1)[5..]
  expect questions[0].prompt == "What mass of β is there in 300 g of the 75% B sample at 440 °C?"
  expect questions[0].working.ends_with("300 × (75 − 68) ÷ (92 − 68) = 87.5 g.")
  expect questions[3].prompt.contains("pauses for 300 s")
  expect questions[5].prompt.contains("15% primary grains of α")
  expect answers(questions) == [
    "Lever rule: 87.5 g",
    "Structure: 50%",
    "Two solids: 235.71 g",
    "Cooling curve: 150 s",
    "Solvus: 8.51%",
    "Working backward: 54% B",
  ]

  // Reading each end 1% out is forgiven, and taking the wrong arm isn't.
  expect questions[0].answer.mark("75") == :right and questions[0].answer.mark("212.5") == :wrong
}

fn on_solvus(floor: Distance) -> Question? {
  diagram = Dragged { preset: :plain, moves: [(:floor, floor)] }.diagram()
  write(System { name_a: "A", name_b: "B", diagram }, 1).first_where(it => it.topic == "Solvus")
}

test "the question on the solvus stops at the axis, and needs a solid that loses 1% by then" {
  question = on_solvus(2000) else panic("no question")
  expect question.prompt.contains("is cooled slowly to 200 °C.")
  expect question.working.ends_with("100 × (94 − 90) ÷ (94 − 12) = 4.88%.")
  expect on_solvus(3750) is not none and on_solvus(3760) is none
}

test "any diagram gets questions, each of which accepts its own answer" (
  dragged: Dragged,
  number: SetNumber,
) {
  system = System { name_a: "A", name_b: "B", diagram: dragged.diagram() }
  questions = write(system, number)
  expect questions.size >= 7
  for question in questions {
    expect question.answer.mark(question.answer.text()) == :right
    if question.answer is :choice(options, right) {
      expect options.count(option => option == right) == 1
    }

    // Its place is on the diagram, or this would panic.
    _ = Sample { diagram: system.diagram, overall: question.overall }.mixture(question.instant)
  }
}

// The number that comes straight after `words` in a question.
fn number_after(question: Question, words: Str) -> F64 {
  rest = question.prompt.cut_text(words).1 else panic("the question doesn't say {words}")
  rest.cut(' ').0.replace("%", "").to_float() else panic("no number follows {words}")
}

// What the workbench shows for a question, by a route that doesn't use the question's own sum.
fn observed(question: Question, sample: Sample) -> F64? {
  mixture = sample.mixture(question.instant)
  match question.topic {
    "Lever rule" => number_after(question, "there in ") * (1.0 - mixture.fraction(:liquid))
    "Structure" => 100.0 * texture_at(sample, sample.end()).eutectic
    "Two solids" => number_after(question, " in ") * mixture.fraction(sample.first_solid())
    "Solvus" => 100.0 * texture_at(sample, sample.end()).specks
    "Cooling curve" => {
      eutectic = Sample { ..sample, overall: sample.foot().share }
      number_after(question, "pauses for ") * pause(sample) / pause(eutectic)
    }
    else => none
  }
}

fn pause(sample: Sample) -> F64 {
  temperature = sample.foot().temperature
  time_of(sample, Instant { temperature, progress: 1000 })
    - time_of(sample, Instant { temperature })
}

test "each sum agrees with cooling the sample that it's about" (
  dragged: Dragged,
  number: SetNumber,
) {
  system = System { name_a: "A", name_b: "B", diagram: dragged.diagram() }
  for question in write(system, number) {
    :quantity(quantity) = question.answer else continue
    sample = Sample { diagram: system.diagram, overall: question.overall }
    if observed(question, sample) is some(value) {
      expect (100.0 * value - F64(quantity.value)).abs() < 0.501
    }

    // A composition that's rounded to 0.01%, on a line that's 1% long, moves the grains by 0.5%.
    if question.topic == "Working backward" {
      grains = 100.0 * texture_at(sample, sample.end()).grains
      expect (grains - number_after(question, "it's ")).abs() < 0.501
    }
  }
}
