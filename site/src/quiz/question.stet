// A question with its answer, and how a reply to it is marked.
import ../rules/cooling { Instant }
import ../rules/formula { Formula }
import ../rules/units { Mass, Share, brief }
import ./replies { Unit, numbers_in, ratio_in }

// `value` and `tolerance` are in hundredths of the unit. A sum whose tie line is left to be read
// has its `ends`, in words, and a tolerance that allows for misreading them.
pub data Quantity { value: Int, tolerance: Int, unit: Unit, ends: Text? = none }

pub type Answer = quantity(Quantity) | choice(options: List<Text>, right: Text) | ratio(Formula)

// `overall` and `instant` are where to put the sample to see the answer. It has a `mass` if the
// prompt gives one in grams.
pub data Question {
  topic: Text,
  prompt: Text,
  answer: Answer,
  working: Text,
  overall: Share,
  instant: Instant,
  mass: Mass? = none,
}

pub fn Quantity.text(self) -> Text { "{brief(@value)}{@unit.text()}" }

pub fn Answer.text(self) -> Text {
  match self {
    :quantity(quantity) => quantity.text()
    :choice(_, right) => right
    :ratio(formula) => "{formula.m}:{formula.n}"
  }
}

// A reply is `not_yet` right if it could come from a misread tie line, but is too far off to tell
// that from a wrong method.
pub type Verdict = right | not_yet | wrong | unreadable

const near_percent = 5.0

pub fn Answer.mark(self, reply: Str) -> Verdict {
  match self {
    :choice(_, right) => if reply == right { :right } else { :wrong }
    :ratio(formula) => {
      (m, n) = ratio_in(reply) else return :unreadable
      if i128(m) * formula.n == i128(n) * formula.m { :right } else { :wrong }
    }
    :quantity(quantity) => {
      misses = numbers_in(reply, quantity.unit)
        .map(number => ((number * 100.0).round() - F64(quantity.value)).abs())
      if misses.is_empty() { return :unreadable }
      if misses.all(miss => miss > F64(quantity.tolerance)) { return :wrong }
      is_near = misses.any(miss => 100.0 * miss <= near_percent * F64(quantity.value))
      if is_near or quantity.ends is none { :right } else { :not_yet }
    }
  }
}

test "a reply is right if it's within the tolerance, however it's written" {
  answer = Answer.quantity(Quantity { value: -350, tolerance: 50, unit: :celsius })
  for reply in ["-3.5", " −3,5 °C", "-4", "-3C"] { expect answer.mark(reply) == :right }
  for reply in ["3.5", "-4.01", "-2.99"] { expect answer.mark(reply) == :wrong }
  for reply in ["", "cold", "-7/2", "-3 5", "-3e2", "nan"] {
    expect answer.mark(reply) == :unreadable
  }
}
