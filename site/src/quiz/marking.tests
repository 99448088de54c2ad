import ../rules/cooling { Sample }
import ../rules/drawn { Dragged }
import ../rules/systems { Preset }
import ../rules/units { hundredths }
import ./paper { SetNumber, write }
import ./question { Question }

fn on_plain(topic: Str) -> Question {
  write(Preset.plain.system(), 1).first_where(it => it.topic == topic) else panic("no {topic}")
}

pub fn number_of(question: Question) -> Int {
  :quantity(quantity) = question.answer else panic("{question.topic} has no number")
  quantity.value
}

// How far out a reply may be without being marked wrong.
pub fn widest_tolerance(quantity: Quantity) -> Int {
  quantity.second_look?.tolerance else quantity.tolerance
}

// The replies are in hundredths. A reading may be 2% of its axis out, and a sum 2% of its answer.
test "the marking allows just the error that it promises to" {
  (topic, lowest, highest) = each(
    ("Liquidus", 45_500, 49_500),
    ("Tie line", 6600, 7000),
    ("Eutectic", 38_000, 42_000),
    ("Structure", 4900, 5100),
    ("Two solids", 23_100, 24_042),
    ("Cooling curve", 14_700, 15_300),
    ("Solvus", 834, 868),
    // This may be out by 2% of the line from 20% to 60%.
    ("Working backward", 5320, 5480),
  )
  answer = on_plain(topic).answer
  expect [lowest - 1, lowest, highest, highest + 1].map(reply => answer.mark(hundredths(reply)))
    == [:wrong, :right, :right, :wrong]
}

const plain_not_yet = Verdict.not_yet("from 68% to 92% B")

// The answer is 87.5 g, so 5% is 4.375 g. A reading that's out by 2% in a line of 24% is 25 g of
// 300, and the sum may be out by 1.75 g more.
test "a mass from a tie line that's read is right within 5%, and then not yet right" {
  answer = on_plain("Lever rule").answer
  expect ["60.74", "60.75", "83.12", "83.13"].map(reply => answer.mark(reply))
    == [:wrong, plain_not_yet, plain_not_yet, :right]
  expect ["91.87", "91.88", "114.25", "114.26"].map(reply => answer.mark(reply))
    == [:right, plain_not_yet, plain_not_yet, :wrong]

  // Each of these could be in thousands too.
  expect ["87,500", "75,000", "0,075"].map(reply => answer.mark(reply))
    == [:right, plain_not_yet, plain_not_yet]
}

test "a mass that's exactly 5% out is right" {
  // That's 20 g in 50 g, from a tie line of 20%, so the readings allow 5 g.
  answer = Answer.quantity(mass_from_reading(2000, 50, 2000, "the ends"))
  expect ["18.99", "19", "21", "21.01"].map(reply => answer.mark(reply))
    == [:not_yet("the ends"), :right, :right, :not_yet("the ends")]
}

fn ends_in_working(question: Question) -> Text {
  rest = question.working.cut_text("runs ").1 else panic("the working has no tie line")
  rest.cut_text(", and").0
}

test "only a tie line that's left to be read gets a second look, and only within the tolerance" (
  dragged: Dragged,
  number: SetNumber,
) {
  system = dragged.system()
  for question in write(system, number) {
    :quantity(quantity) = question.answer else continue
    is_read = question.topic == "Lever rule" and not question.prompt.contains("The tie line runs")
    expect quantity.second_look?.ends == if is_read { ends_in_working(question) } else { none }
    (value, tolerance) = (quantity.value, widest_tolerance(quantity))
    expect question.answer.mark(hundredths(value + tolerance + 1)) == :wrong
    expect question.answer.mark(hundredths(value + tolerance))
      == if is_read and 20 * tolerance > value {
        :not_yet(ends_in_working(question))
      } else {
        :right
      }
  }
}

test "no mass, time or percentage is marked right from more than 5% away" (
  dragged: Dragged,
  number: SetNumber,
  further: u16,
) {
  system = dragged.system()
  for question in write(system, number) {
    :quantity(quantity) = question.answer else continue
    if quantity.unit is not :grams | :seconds | :percent { continue }

    // A tiny answer may always be 0.05 out.
    limit = max(quantity.value * 5 / 100, 5)
    for miss in [limit + 1, limit + 1 + further] {
      expect question.answer.mark(hundredths(quantity.value - miss)) != :right
      expect question.answer.mark(hundredths(quantity.value + miss)) != :right
    }
  }
}

test "a reading that was marked right gives a mass that isn't marked wrong" {
  expect on_plain("Tie line").answer.mark("66") == :right

  // That's 300 × (75 − 66) ÷ (92 − 66).
  expect on_plain("Lever rule").answer.mark("103.85") == plain_not_yet
}

// How far out a composition can be read, and still be marked right.
type Misreading = Int where -200 <= it <= 200

test "the lever rule is never marked wrong on a fair reading of its tie line" (
  dragged: Dragged,
  number: SetNumber,
  errors: (Misreading, Misreading),
) {
  system = dragged.system()
  question = write(system, number).first_where(it => it.topic == "Lever rule") else return
  if question.prompt.contains("The tie line runs") { return }
  sample = Sample { diagram: system.diagram, overall: question.overall }
  mixture = sample.mixture(question.instant)
  liquid = mixture.liquid.composition + errors.0
  solid = mixture.portion(sample.first_solid()).composition + errors.1

  // Nobody reads both ends on the same side of the sample.
  if (liquid - question.overall) * (solid - question.overall) >= 0 { return }
  grams = question.prompt.cut_text("there in ").1?.cut(' ').0.to_int() else panic("no mass")
  mass = 100 * grams * (liquid - question.overall) / (liquid - solid)
  is_near = 20 * (mass - number_of(question)).abs() <= number_of(question)
  expect question.answer.mark(hundredths(mass))
    == if is_near { :right } else { :not_yet(ends_in_working(question)) }
}

test "a reply is right if it's within the tolerance, however it's written" {
  answer = Answer.quantity(Quantity { value: -350, tolerance: 50, unit: :celsius })
  for reply in ["-3.5", " −3,5 °C", "-4", "-3C"] { expect answer.mark(reply) == :right }
  for reply in ["3.5", "-4.01", "-2.99"] { expect answer.mark(reply) == :wrong }
  for reply in ["", "cold", "-7/2", "-3 5", "-3e2", "nan"] {
    expect answer.mark(reply) == :unreadable
  }
}

test "the right number in the wrong unit, or as part of a sum, isn't marked right" {
  (topic, reply) = each(
    ("Tie line", "68% A"),
    ("Liquidus", "475 K"),
    ("Lever rule", "87.5 kg"),
    ("Lever rule", "87.5 + 100"),
    ("Lever rule", "87.5 or 212.5"),
  )
  expect on_plain(topic).answer.mark(reply) == :unreadable
}

test "a right answer may have a comma after its thousands" {
  question = write(Preset.diopside_anorthite.system(), 1)[3]
  expect question.answer.text() == "1274 °C" and question.answer.mark("1,274") == :right
}

// The ways to write the unit that a question on the plain diagram asks for.
table spellings(topic: Str) -> List<Text> {
  "Liquidus" or "Eutectic"         => ["°C", "C", "° c", "ºC", "℃", "°", "degrees", "deg C", "Celsius"]
  "Tie line" or "Working backward" => ["%", "% B", "%b", "wt%", "wt% B", "percent", "per cent B"]
  "Structure" or "Solvus"          => ["%", "wt%", "percent"]
  "Lever rule" or "Two solids"     => ["g", "grams"]
  "Cooling curve"                  => ["s", "sec", "seconds"]
  else                             => []
}

test "the right number is right with its own unit after it, and with nothing else" (noise: Text) {
  questions = write(Preset.plain.system(), 1)
  endings = questions.flat_map(question => spellings(question.topic))
    + ["K", "°F", "kg", "min", "% A", "- 1", "× 2", "to 900", "g + 1", "% or 50%", "{noise}?"]
  for question in questions {
    if question.answer is :choice(_, _) { continue }
    number = hundredths(number_of(question))
    for ending in endings {
      is_its_unit = spellings(question.topic).has(ending)
      expect question.answer.mark("{number} {ending}")
        == if is_its_unit { :right } else { :unreadable }
    }
  }
}

type Hundredths = Int where -27_300 <= it <= 400_000

test "a number is read with a point or a comma, and with its thousands marked or not" (
  value: Hundredths,
) {
  answer = Answer.quantity(Quantity { value, tolerance: 0, unit: :celsius })
  (plain, sign, size) = (brief(value), if value < 0 { "-" } else { "" }, value.abs())
  grouped = "{sign}{(size / 100).with_commas()}.{(size % 100).zero_pad(2)}"
  for reply in [plain, plain.replace(".", ","), "{hundredths(value).replace(".", ",")}0", grouped] {
    expect answer.mark(reply) == :right
  }

  expect answer.mark(brief(value + 1)) == :wrong
}

test "a substance's name may be typed without its subscripts" {
  question = write(Preset.benzene_naphthalene.system(), 1)[2]
  number = hundredths(number_of(question))
  expect question.answer.mark("{number}% C10H8") == :right
  expect question.answer.mark("{number}% C6H6") == :unreadable
}
