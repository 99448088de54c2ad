// Whether a student who reads the diagram rightly is marked right, and one who doesn't isn't.
import ../rules/cooling { Sample }
import ../rules/drawn { Distance, Dragged, one_eutectic_examples, system_of }
import ../rules/editing { Setting }
import ../rules/regions { region_at }
import ../rules/systems { Preset }
import ../rules/units { brief, hundredths }
import ../rules/wording { phase_name, region_label }
import ./marking { Answer, Quantity, Verdict, mass_from_reading, widest_tolerance }
import ./paper { SetNumber, last_set, write }
import ./question { Question }

fn on_plain(topic: Str) -> Question {
  write(Preset.plain.system(), 1).first_where(it => it.topic == topic) else panic("no {topic}")
}

// The replies are in hundredths. A reading may be 2% of its axis out, and a sum 2% of its answer.
test "the marking allows just the error that it promises to" {
  (topic, lowest, highest) = each(
    ("Liquidus", 45_500, 49_500),
    ("Tie line", 6600, 7000),
    ("Eutectic", 38_000, 42_000),
    ("Structure", 4900, 5100),
    ("Two solids", 23_100, 24_042),
    ("Cooling curve", 14_700, 15_300),
    ("Solvus", 834, 868),
    // This may be out by 2% of the line from 20% to 60%.
    ("Working backward", 5320, 5480),
  )
  answer = on_plain(topic).answer
  expect [lowest - 1, lowest, highest, highest + 1].map(reply => answer.mark(hundredths(reply)))
    == [:wrong, :right, :right, :wrong]
}

const plain_not_yet = Verdict.not_yet("from 68% to 92% B")

// The answer is 87.5 g, so 5% is 4.375 g. A reading that's out by 2% in a line of 24% is 25 g of
// 300, and the sum may be out by 1.75 g more.
test "a mass from a tie line that's read is right within 5%, and then not yet right" {
  answer = on_plain("Lever rule").answer
  expect ["60.74", "60.75", "83.12", "83.13"].map(reply => answer.mark(reply))
    == [:wrong, plain_not_yet, plain_not_yet, :right]
  expect ["91.87", "91.88", "114.25", "114.26"].map(reply => answer.mark(reply))
    == [:right, plain_not_yet, plain_not_yet, :wrong]

  // Each of these could be in thousands too.
  expect ["87,500", "75,000", "0,075"].map(reply => answer.mark(reply))
    == [:right, plain_not_yet, plain_not_yet]
}

test "a mass that's exactly 5% out is right" {
  answer = Answer.quantity(mass_from_reading(2000, 50, 2000, "the ends"))
  expect ["18.99", "19", "21", "21.01"].map(reply => answer.mark(reply))
    == [:not_yet("the ends"), :right, :right, :not_yet("the ends")]
}

fn ends_in_working(question: Question) -> Text {
  rest = question.working.cut_text("runs ").1 else panic("the working has no tie line")
  rest.cut_text(", and").0
}

test "only a tie line that's left to be read gets a second look, and only within the tolerance" (
  dragged: Dragged,
  number: SetNumber,
) {
  system = dragged.system()
  for question in write(system, number) {
    :quantity(quantity) = question.answer else continue
    is_read = question.topic == "Lever rule" and not question.prompt.contains("The tie line runs")
    expect quantity.second_look?.ends == if is_read { ends_in_working(question) } else { none }
    (value, tolerance) = (quantity.value, widest_tolerance(quantity))
    expect question.answer.mark(hundredths(value + tolerance + 1)) == :wrong
    expect question.answer.mark(hundredths(value + tolerance))
      == if is_read and 20 * tolerance > value {
        :not_yet(ends_in_working(question))
      } else {
        :right
      }
  }
}

fn number_of(question: Question) -> Int {
  :quantity(quantity) = question.answer else panic("{question.topic} has no number")
  quantity.value
}

test "no mass, time or percentage is marked right from more than 5% away" (
  dragged: Dragged,
  number: SetNumber,
  further: u16,
) {
  system = dragged.system()
  for question in write(system, number) {
    :quantity(quantity) = question.answer else continue
    if quantity.unit is not :grams | :seconds | :percent { continue }

    // A tiny answer may always be 0.05 out.
    limit = max(quantity.value * 5 / 100, 5)
    for miss in [limit + 1, limit + 1 + further] {
      expect question.answer.mark(hundredths(quantity.value - miss)) != :right
      expect question.answer.mark(hundredths(quantity.value + miss)) != :right
    }
  }
}

test "each reading is what the diagram shows" (dragged: Dragged, number: SetNumber) {
  system = dragged.system()
  (diagram, shape) = (system.diagram, system.diagram.shape)
  for question in write(system, number) {
    (overall, temperature) = (question.overall, question.instant.temperature)
    region = region_at(diagram, overall, temperature)
    match question.topic {
      "Regions" => {
        expect question.answer.mark(region_label(system, region)) == :right

        // It can't be misread by 2% of both axes.
        (right, up) = (200 * each(-1, 1), (shape.ceiling - shape.floor) / 50 * each(-1, 1))
        expect region_at(diagram, overall + right, temperature + up + up.clamp(-1, 1)) == region
      }
      "Liquidus" => {
        expect region_at(diagram, overall, number_of(question) / 10) == :liquid
        expect region_at(diagram, overall, number_of(question) / 10 - 1) is :slush(_)
      }
      "Tie line" => {
        liquid = number_of(question)
        expect region_at(diagram, liquid, temperature) == :liquid and region is :slush(_)
        expect region_at(diagram, liquid + (overall - liquid).clamp(-1, 1), temperature) == region
      }
      "Eutectic" => {
        expect region_at(diagram, overall, number_of(question) / 10) is :slush(_)
        expect region_at(diagram, overall, number_of(question) / 10 - 1) is :two_solids(_)
      }
      "Phase rule" => {
        is_before = question.prompt.contains("before it starts")
        is_during = question.prompt.contains("during the pause")
        expect question.answer.text() == if is_before { "2" } else if is_during { "0" } else { "1" }
      }
      else => {}
    }
  }
}

test "each question names the solid that it's about" (dragged: Dragged, number: SetNumber) {
  system = dragged.system()
  for question in write(system, number) {
    sample = Sample { diagram: system.diagram, overall: question.overall }
    (first, second) =
      (phase_name(system, sample.first_solid()), phase_name(system, sample.second_solid()))
    match question.topic {
      "Liquidus" => expect question.working.ends_with("The crystals are {first}.")
      "Lever rule" | "Two solids" => expect question.prompt.contains("mass of {first} ")
      "Solvus" => {
        expect question.prompt.starts_with("Some {first} that")
        expect question.prompt.ends_with("turns into {second}?")
      }
      "Working backward" => {
        expect question.prompt.contains("grains of {first},")
        expect question.working.contains(if sample.slope().side == :a { " − 0." } else { " + 0." })
      }
      else => {}
    }
  }
}

test "a tie line that's too short to read has its ends given" (
  dragged: Dragged,
  number: SetNumber,
) {
  system = dragged.system()
  questions = write(system, number)
  question = questions.first_where(it => it.topic == "Lever rule") else return
  sample = Sample { diagram: system.diagram, overall: question.overall }
  mixture = sample.mixture(question.instant)
  length = (mixture.liquid.composition - mixture.portion(sample.first_solid()).composition).abs()
  is_given = question.prompt.contains("The tie line runs")
  expect is_given or length >= 1500
  expect is_given != questions.any(it => it.topic == "Tie line")
}

test "the right number in the wrong unit, or as part of a sum, isn't marked right" {
  (topic, reply) = each(
    ("Tie line", "68% A"),
    ("Liquidus", "475 K"),
    ("Lever rule", "87.5 kg"),
    ("Lever rule", "87.5 + 100"),
    ("Lever rule", "87.5 or 212.5"),
  )
  expect on_plain(topic).answer.mark(reply) == :unreadable
}

test "a right answer may have a comma after its thousands" {
  question = write(Preset.diopside_anorthite.system(), 1)[3]
  expect question.answer.text() == "1274 °C" and question.answer.mark("1,274") == :right
}

// The ways to write the unit that a question on the plain diagram asks for.
table spellings(topic: Str) -> List<Text> {
  "Liquidus" or "Eutectic"         => ["°C", "C", "° c", "ºC", "℃", "°", "degrees", "deg C", "Celsius"]
  "Tie line" or "Working backward" => ["%", "% B", "%b", "wt%", "wt% B", "percent", "per cent B"]
  "Structure" or "Solvus"          => ["%", "wt%", "percent"]
  "Lever rule" or "Two solids"     => ["g", "grams"]
  "Cooling curve"                  => ["s", "sec", "seconds"]
  else                             => []
}

test "the right number is right with its own unit after it, and with nothing else" (noise: Text) {
  questions = write(Preset.plain.system(), 1)
  endings = questions.flat_map(question => spellings(question.topic))
    + ["K", "°F", "kg", "min", "% A", "- 1", "× 2", "to 900", "g + 1", "% or 50%", "{noise}?"]
  for question in questions {
    if question.answer is :choice(_, _) { continue }
    number = hundredths(number_of(question))
    for ending in endings {
      is_its_unit = spellings(question.topic).has(ending)
      expect question.answer.mark("{number} {ending}")
        == if is_its_unit { :right } else { :unreadable }
    }
  }
}

type Hundredths = Int where -27_300 <= it <= 400_000

test "a number is read with a point or a comma, and with its thousands marked or not" (
  value: Hundredths,
) {
  answer = Answer.quantity(Quantity { value, tolerance: 0, unit: :celsius })
  (plain, sign, size) = (brief(value), if value < 0 { "-" } else { "" }, value.abs())
  grouped = "{sign}{(size / 100).with_commas()}.{(size % 100).zero_pad(2)}"
  for reply in [plain, plain.replace(".", ","), "{hundredths(value).replace(".", ",")}0", grouped] {
    expect answer.mark(reply) == :right
  }

  expect answer.mark(brief(value + 1)) == :wrong
}

test "a reading that was marked right gives a mass that isn't marked wrong" {
  expect on_plain("Tie line").answer.mark("66") == :right

  // That's 300 × (75 − 66) ÷ (92 − 66).
  expect on_plain("Lever rule").answer.mark("103.85") == plain_not_yet
}

// How far out a composition can be read, and still be marked right.
type Misreading = Int where -200 <= it <= 200

test "the lever rule is never marked wrong on a fair reading of its tie line" (
  dragged: Dragged,
  number: SetNumber,
  errors: (Misreading, Misreading),
) {
  system = dragged.system()
  question = write(system, number).first_where(it => it.topic == "Lever rule") else return
  if question.prompt.contains("The tie line runs") { return }
  sample = Sample { diagram: system.diagram, overall: question.overall }
  mixture = sample.mixture(question.instant)
  liquid = mixture.liquid.composition + errors.0
  solid = mixture.portion(sample.first_solid()).composition + errors.1

  // Nobody reads both ends on the same side of the sample.
  if (liquid - question.overall) * (solid - question.overall) >= 0 { return }
  grams = question.prompt.cut_text("there in ").1?.cut(' ').0.to_int() else panic("no mass")
  mass = 100 * grams * (liquid - question.overall) / (liquid - solid)
  is_near = 20 * (mass - number_of(question)).abs() <= number_of(question)
  expect question.answer.mark(hundredths(mass))
    == if is_near { :right } else { :not_yet(ends_in_working(question)) }
}

test "the liquid that's left can't be answered with the sample's own composition" {
  questions = write(Preset.plain.system(), 7)
  expect questions[1].prompt.starts_with("A melt of 70% B")
  expect not questions.any(it => it.topic == "Tie line" and it.answer.mark("70") == :right)
}

test "the questions keep off a liquidus that's nearly level, if the other one is clear" {
  // A now melts just 10 °C above the eutectic, on an axis of 1000 °C.
  diagram = Dragged { preset: :plain, moves: [(:melting_point(:a), -3900)] }.diagram()
  questions = write(system_of(diagram), each(1..=4))
  expect questions[1].topic == "Liquidus" and questions[1].overall > 6000
}

test "a short tie line isn't asked for by one question and given by another" {
  moves: List<(Setting, Distance)> = [(:limit(:a), 3000), (:limit(:b), -2000)]
  diagram = Dragged { preset: :plain, moves }.diagram()
  questions = write(system_of(diagram), 1)
  expect questions.any(question => question.prompt.contains("The tie line runs"))
  expect not questions.any(question => question.topic == "Tie line")
}

test "a tie line is only asked for if it can be read, and has to be" (
  dragged: Dragged,
  number: SetNumber,
) {
  system = dragged.system()
  questions = write(system, number)
  question = questions.first_where(it => it.topic == "Tie line") else return
  expect question.answer.mark(hundredths(question.overall)) == :wrong
  expect not questions.any(other => other.prompt.contains("The tie line runs"))

  // A ruler that's most of a pixel too high or too low still gives a right answer.
  (shape, slope) =
    (system.diagram.shape, Sample { diagram: system.diagram, overall: question.overall }.slope())
  ruler = question.instant.temperature + each(-1, 1) * ((shape.ceiling - shape.floor) / 600)
  reading = slope.depth(shape.liquidus(slope).depth_up(ruler))
  expect question.answer.mark(hundredths(reading)) == :right
}

test "the examples with one eutectic ask for a tie line in nearly every set" {
  preset = each(one_eutectic_examples)
  sets = List.filled_by(last_set, i => write(preset.system(), i + 1))
  without = sets.count(questions => not questions.any(question => question.topic == "Tie line"))
  expect without == if preset == :plain { 7 } else { 0 }
}

test "a substance's name may be typed without its subscripts" {
  question = write(Preset.benzene_naphthalene.system(), 1)[2]
  number = hundredths(number_of(question))
  expect question.answer.mark("{number}% C10H8") == :right
  expect question.answer.mark("{number}% C6H6") == :unreadable
}

test "a tie line that's within a pixel of the eutectic line is given" {
  moves: List<(Setting, Distance)> = [
    (:melting_point(:a), -1173), (:eutectic_share(:only), 5813), (:floor, -2493),
    (:cold_temperature, -2493), (:eutectic_temperature(:only), -2911), (:limit(:a), 8244),
    (:ceiling, 7707), (:solidus_bow(:a), -56), (:liquidus_bow(:a), -53),
  ]
  diagram = Dragged { preset: :bismuth_cadmium, moves }.diagram()
  questions = write(system_of(diagram), 98)
  lever = questions.first_where(it => it.topic == "Lever rule") else panic("no lever rule")

  // That's 2.1 °C, on an axis of 1320 °C.
  expect lever.instant.temperature - diagram.shape.eutectic(:only).temperature == 21
  expect lever.prompt.contains("The tie line runs")
}

test "a tie line under 15% is given, however clear it is otherwise" {
  // The A side is steep, and 14% wide at its widest.
  moves: List<(Setting, Distance)> = [(:limit(:a), 2600), (:limit(:b), -2000)]
  diagram = Dragged { preset: :plain, moves }.diagram()
  questions = write(system_of(diagram), each(1..=20))
  expect questions.any(question => question.prompt.contains("The tie line runs"))
}

test "with a compound, a question that speaks of a eutectic says that it's its own sample's" (
  dragged: Dragged,
  number: SetNumber,
) {
  diagram = Dragged { ..dragged, gains_compound: true }.diagram()
  for question in write(system_of(diagram), number) {
    own = if question.overall < diagram.shape.compound().peak.share { "left" } else { "right" }
    expect not "{question.prompt} {question.working}".replace("{own} eutectic", "")
      .contains("eutectic")
  }
}
