// What a question's answer can be, and which replies are marked right. Every allowance is here.
// replies.stet only turns a reply's text into numbers.
import ../rules/diagram { Shape }
import ../rules/formula { Formula }
import ../rules/units { Share, brief, whole }
import ./replies { Unit, numbers_in, ratio_in }

pub type Answer = quantity(Quantity) | choice(options: List<Text>, right: Text) | ratio(Formula)

// A reply is right if it's within `tolerance` of `value`. Both are in hundredths of the unit.
pub data Quantity { value: Int, tolerance: Int, unit: Unit, second_look: SecondLook? = none }

// A reply that isn't right, but is within this wider `tolerance`, could come from a misread tie
// line. It's sent back with the line's `ends`, in words.
pub data SecondLook { tolerance: Int, ends: Text }

pub type Verdict = right | not_yet(ends: Text) | wrong | unreadable

// A reading may be out by this much of its axis.
const reading_percent = 2

// A sum may be out by this much of its size, and however small it is, by 0.05 of its unit.
const sum_percent = 2
const least_sum_error = 5

// Beyond this much of the answer, a misread tie line can't be told from a wrong method.
const near_percent = 5

pub fn reading_error(axis_length: Int) -> Int { axis_length * reading_percent / 100 }

pub const share_error = reading_error(whole)

fn sum_error(size: Int) -> Int { max(size * sum_percent / 100, least_sum_error) }

pub fn temperature_reading(shape: Shape, temperature: Int) -> Quantity {
  // Temperatures count in tenths.
  tolerance = reading_error(10 * (shape.ceiling - shape.floor))
  Quantity { value: 10 * temperature, tolerance, unit: :celsius }
}

pub fn composition_reading(share: Share, name_b: Text) -> Quantity {
  Quantity { value: share, tolerance: share_error, unit: :percent_of(name_b) }
}

// A mass, a time or a percentage that's worked out from figures which are given.
pub fn amount_sum(value: Int, unit: Unit) -> Quantity {
  Quantity { value, tolerance: sum_error(value), unit }
}

// A composition that's worked out along a line. The sum's size is that line's `length`.
pub fn composition_sum(share: Int, length: Int, name_b: Text) -> Quantity {
  Quantity { value: share, tolerance: sum_error(length), unit: :percent_of(name_b) }
}

// A phase's mass in `grams` of a sample, from a tie line of this `length` that's left to be read.
// The sum is allowed the readings' error too, so a fair reading is never marked wrong.
pub fn mass_from_reading(value: Int, grams: Int, length: Int, ends: Text) -> Quantity {
  widest = sum_error(value) + 100 * grams * share_error / length
  Quantity {
    value,
    tolerance: min(widest, value * near_percent / 100),
    unit: :grams,
    second_look: SecondLook { tolerance: widest, ends },
  }
}

pub fn Answer.mark(self, reply: Str) -> Verdict {
  match self {
    :quantity(quantity) => quantity.mark(reply)
    :choice(_, right) => if reply == right { :right } else { :wrong }
    :ratio(formula) => {
      (m, n) = ratio_in(reply) else return :unreadable
      if i128(m) * formula.n == i128(n) * formula.m { :right } else { :wrong }
    }
  }
}

// A reply is rounded to hundredths. If it could mean two numbers, the nearer counts.
fn Quantity.mark(self, reply: Str) -> Verdict {
  misses = numbers_in(reply, @unit).map(number => ((number * 100.0).round() - F64(@value)).abs())
  miss = misses.min() else return :unreadable
  if miss <= F64(@tolerance) { return :right }
  if @second_look is some(look) and miss <= F64(look.tolerance) { return :not_yet(look.ends) }
  :wrong
}

// A change to the diagram can move a tie line and leave its question and answer the same. A verdict
// then stands, but has to give the ends that are on show.
pub fn Answer.restate(self, verdict: Verdict) -> Verdict {
  if verdict is :not_yet(_) and self is :quantity(quantity) and quantity.second_look is some(look) {
    return :not_yet(look.ends)
  }

  verdict
}

pub fn Quantity.text(self) -> Text { "{brief(@value)}{@unit.text()}" }

pub fn Answer.text(self) -> Text {
  match self {
    :quantity(quantity) => quantity.text()
    :choice(_, right) => right
    :ratio(formula) => "{formula.m}:{formula.n}"
  }
}
