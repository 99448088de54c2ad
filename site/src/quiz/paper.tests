import ../rules/cooling { Sample }
import ../rules/drawn { Dragged }
import ../rules/systems { Preset }

fn answers(questions: [Question]) -> List<Text> {
  questions.map(question => "{question.topic}: {question.answer.text()}")
}

test "the first set on the plain diagram, worked out by hand" {
  questions = write(Preset.plain.system(), 1)
  expect questions[0].prompt.ends_with("90% B at 250 °C?")
  expect questions[2].prompt.starts_with("The melt of 75% B has cooled to 440 °C.")
  expect questions[4].prompt.ends_with("during the pause in its cooling?")
  expect answers(questions[..5]) == [
    "Regions: α + β", "Liquidus: 475 °C", "Tie line: 68% B", "Eutectic: 400 °C", "Phase rule: 0",
  ]
}

test "any diagram gets questions, each of which accepts its own answer" (
  dragged: Dragged,
  number: SetNumber,
) {
  system = System { name_a: "A", name_b: "B", diagram: dragged.diagram() }
  questions = write(system, number)
  expect questions.size >= 3
  for question in questions {
    expect question.answer.mark(question.answer.text()) == :right
    if question.answer is :choice(options, right) {
      expect options.count(option => option == right) == 1
    }

    // Its place is on the diagram, or this would panic.
    _ = Sample { diagram: system.diagram, overall: question.overall }.mixture(question.instant)
  }
}
