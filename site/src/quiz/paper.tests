import ../rules/cooling { Instant, Sample }
import ../rules/drawn { Distance, Dragged, system_of }
import ../rules/ledger { weigh }
import ../rules/systems { Preset }
import ../rules/texture { texture_at }
import ../rules/timing { time_of }
import ../rules/units { brief }

fn answers(questions: [Question]) -> List<Text> {
  questions.map(question => "{question.topic}: {question.answer.text()}")
}

test "the first set on the plain diagram, worked out by hand" {
  questions = write(Preset.plain.system(), 1)
  expect questions[0].prompt.ends_with("90% B at 250 °C?")
  expect questions[2].prompt.starts_with("The melt of 75% B has cooled to 440 °C.")
  expect questions[4].prompt.ends_with("during the pause in its cooling?")
  expect answers(questions[..5]) == [
    "Regions: α + β", "Liquidus: 475 °C", "Tie line: 68% B", "Eutectic: 400 °C", "Phase rule: 0",
  ]
}

test "the sums of that set, worked out by hand" {
  questions = write(Preset.plain.system(), 1)[5..]
  expect questions[0].prompt == "What mass of β is there in 300 g of the 75% B sample at 440 °C?"
  expect questions[0].working.ends_with("300 × (75 − 68) ÷ (92 − 68) = 87.5 g.")
  expect questions[3].prompt.contains("pauses for 300 s")
  expect questions[5].prompt.contains("15% primary grains of α")
  expect answers(questions) == [
    "Lever rule: 87.5 g",
    "Structure: 50%",
    "Two solids: 235.71 g",
    "Cooling curve: 150 s",
    "Solvus: 8.51%",
    "Working backward: 54% B",
  ]

  // Reading each end 1% out is sent back to be read again, and taking the wrong arm is wrong.
  expect questions[0].answer.mark("75") is :not_yet(_)
    and questions[0].answer.mark("212.5") == :wrong
}

fn on_solvus(floor: Distance) -> Question? {
  diagram = Dragged { preset: :plain, moves: [(:floor, floor)] }.diagram()
  write(system_of(diagram), 1).first_where(it => it.topic == "Solvus")
}

test "the question on the solvus stops at the axis, and needs a solid that loses 1% by then" {
  question = on_solvus(2000) else panic("no question")
  expect question.prompt.contains("is cooled slowly to 200 °C.")
  expect question.working.ends_with("100 × (94 − 90) ÷ (94 − 12) = 4.88%.")
  expect on_solvus(3750) is not none and on_solvus(3760) is none
}

test "any diagram gets questions, each of which accepts its own answer" (
  dragged: Dragged,
  number: SetNumber,
) {
  system = dragged.system()
  questions = write(system, number)
  expect questions.size >= 7
  for question in questions {
    expect question.answer.mark(question.answer.text()) == :right
    if question.answer is :choice(options, right) {
      expect options.count(option => option == right) == 1
    }

    // Its place is on the diagram, or this would panic.
    _ = Sample { diagram: system.diagram, overall: question.overall }.mixture(question.instant)
  }
}

// The number that comes straight after `words` in a question.
fn number_after(question: Question, words: Str) -> F64 {
  rest = question.prompt.cut_text(words).1 else panic("the question doesn't say {words}")
  rest.cut(' ').0.replace("%", "").to_float() else panic("no number follows {words}")
}

// What the workbench shows for a question, by a route that doesn't use the question's own sum.
fn observed(question: Question, sample: Sample) -> F64? {
  mixture = sample.mixture(question.instant)
  match question.topic {
    "Lever rule" => number_after(question, "there in ") * (1.0 - mixture.fraction(:liquid))
    "Structure" => 100.0 * texture_at(sample, sample.end()).eutectic
    "Two solids" => number_after(question, " in ") * mixture.fraction(sample.first_solid())
    "Solvus" => 100.0 * texture_at(sample, sample.end()).specks
    "Cooling curve" => {
      eutectic = Sample { ..sample, overall: sample.foot().share }
      number_after(question, "pauses for ") * pause(sample) / pause(eutectic)
    }
    else => none
  }
}

fn pause(sample: Sample) -> F64 {
  temperature = sample.foot().temperature
  time_of(sample, Instant { temperature, progress: 1000 })
    - time_of(sample, Instant { temperature })
}

test "each sum agrees with cooling the sample that it's about" (
  dragged: Dragged,
  number: SetNumber,
) {
  system = dragged.system()
  for question in write(system, number) {
    :quantity(quantity) = question.answer else continue
    sample = Sample { diagram: system.diagram, overall: question.overall }
    if observed(question, sample) is some(value) {
      expect (100.0 * value - F64(quantity.value)).abs() < 0.501
    }

    // A composition that's rounded to 0.01%, on a line that's 1% long, moves the grains by 0.5%.
    if question.topic == "Working backward" {
      grains = 100.0 * texture_at(sample, sample.end()).grains
      expect (grains - number_after(question, "it's ")).abs() < 0.501
    }
  }
}

test "a set on the right side of a compound, worked out by hand" {
  questions = write(Preset.plain_compound.system(), 2)
  expect questions[0].prompt.ends_with("55% B at 250 °C?")
  expect questions[4].prompt.starts_with(
    "What mass of γ is there in 200 g of the 65% B sample at 550 °C?"
  )
  expect questions[7].prompt.contains("the right eutectic mixture pauses for 480 s")
  expect questions[8].prompt.starts_with("Some β that is saturated at 400 °C")
  expect questions[9].prompt.contains("20% primary grains of γ, and the rest is the left eutectic.")
  expect answers(questions[..10]) == [
    "Regions: α + γ",
    "Liquidus: 625 °C",
    "Eutectic: 400 °C",
    "Phase rule: 0",
    "Lever rule: 100 g",
    "Structure: 25%",
    "Two solids: 171.43 g",
    "Cooling curve: 120 s",
    "Solvus: 10.26%",
    "Working backward: 44% B",
  ]
  expect questions[0].answer is :choice(options, _)
    and options == ["L", "L + α", "L + γ", "L + β", "α", "β", "α + γ", "γ + β"]
}

// The sample that most of a set is about.
fn main_sample(system: System, number: SetNumber) -> Sample {
  question =
    write(system, number).first_where(it => it.topic == "Liquidus") else panic("no liquidus")
  Sample { diagram: system.diagram, overall: question.overall }
}

test "on any compound, the first two sets use both sides, and both γ and an end solid" (
  dragged: Dragged,
) {
  system = Dragged { ..dragged, gains_compound: true }.system()
  samples = [main_sample(system, 1), main_sample(system, 2)]
  expect samples.count(sample => sample.overall < system.diagram.shape.compound().peak.share) == 1
  expect samples.count(sample => sample.first_solid() == :solid(:compound)) == 1
}

test "the sets take each slope in turn, but for those that are too narrow or too flat" {
  slopes = [Preset.plain_compound, :magnesium_lead].map(preset => {
    List.filled_by(5, i => main_sample(preset.system(), i + 1).slope())
  })

  expect slopes[0] == [:a, :right_of_peak, :left_of_peak, :b, :a]
  expect slopes[1] == [:a, :right_of_peak, :a, :right_of_peak, :a]
}

test "on each example with a compound, every kind of question is asked on both sides" {
  system = each(Preset.plain_compound, Preset.magnesium_lead).system()
  asked = List.filled_by(last_set, i => write(system, i + 1)).flat_map(questions => questions)
  peak = system.diagram.shape.compound().peak.share
  for topic in write(Preset.plain.system(), 1).map(question => question.topic) {
    expect asked.any(it => it.topic == topic and it.overall < peak)

    // Solid lead dissolves under 1% of magnesium, which is too little to ask about.
    expect asked.any(it => it.topic == topic and it.overall > peak)
      == (topic != "Solvus" or system.name_b == "B")
  }
}

test "a question has a mass just if its prompt gives one, and the table for that bears it out" (
  dragged: Dragged,
  number: SetNumber,
) {
  diagram = dragged.diagram()
  for question in write(system_of(diagram), number) {
    expect question.prompt.contains(" g of ") == (question.mass is not none)
    mass = question.mass else continue
    expect question.prompt.contains(" in {brief(mass)} g of ")
    :quantity(answer) = question.answer else panic("its answer is a mass")
    sample = Sample { diagram, overall: question.overall }
    amounts = weigh(sample.mixture(question.instant), mass)
    solid = amounts.first_where(entry => entry.phase == sample.first_solid()) else panic("no solid")

    // If both phases end in half of 0.01 g, the table can only round one of them up.
    is_tie = (2 * mass * sample.mixture(question.instant).portion(solid.phase).parts)
      == (2 * answer.value - 1) * sample.mixture(question.instant).parts()
    expect solid.mass == answer.value or (is_tie and solid.mass == answer.value - 1)
  }
}

test "the formula's question gives molar masses, which aren't the sample's" {
  formula = write(Preset.magnesium_lead.system(), 1).last() else panic("no questions")
  expect formula.topic == "Formula" and formula.mass is none
}
