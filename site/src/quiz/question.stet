// A question with its answer, and how a reply to it is marked.
import ../rules/cooling { Instant }
import ../rules/units { Share, brief }

// `value` and `tolerance` are in hundredths of the unit. The unit begins with any space it needs.
pub data Quantity { value: Int, tolerance: Int, unit: Text }

pub type Answer = quantity(Quantity) | choice(options: List<Text>, right: Text)

// `overall` and `instant` are where to put the sample to see the answer.
pub data Question {
  topic: Text,
  prompt: Text,
  answer: Answer,
  working: Text,
  overall: Share,
  instant: Instant,
}

pub fn Quantity.text(self) -> Text { "{brief(@value)}{@unit}" }

pub fn Answer.text(self) -> Text {
  match self {
    :quantity(quantity) => quantity.text()
    :choice(_, right) => right
  }
}

pub type Verdict = right | wrong | unreadable

pub fn Answer.mark(self, reply: Str) -> Verdict {
  match self {
    :choice(_, right) => if reply == right { :right } else { :wrong }
    :quantity(quantity) => {
      number = read_number(reply) else return :unreadable
      miss = ((number * 100.0).round() - F64(quantity.value)).abs()
      if miss <= F64(quantity.tolerance) { :right } else { :wrong }
    }
  }
}

// Reads a number as a student might write it, with a decimal comma, a true minus sign or a unit.
fn read_number(reply: Str) -> F64? {
  text = reply.trim().replace("−", "-").replace(",", ".")
  end = text.bytes.skip(0, numeral)
  unit = text.strip_prefix(text.first_bytes(end)) else ""

  // What follows the number mustn't be more of a sum, as in "1/2".
  if unit.trim().bytes.get(0) is some(next) and (next.is_digit() or next is '/' | '*' | 'e') {
    return none
  }

  text.first_bytes(end).to_float()
}

const numeral = ascii_set("+-.0123456789")

test "a reply is right if it's within the tolerance, however it's written" {
  answer = Answer.quantity(Quantity { value: -350, tolerance: 50, unit: " °C" })
  for reply in ["-3.5", " −3,5 °C", "-4", "-3C"] { expect answer.mark(reply) == :right }
  for reply in ["3.5", "-4.01", "-2.99"] { expect answer.mark(reply) == :wrong }
  for reply in ["", "cold", "-7/2", "-3 5", "-3e2", "nan"] {
    expect answer.mark(reply) == :unreadable
  }
}
