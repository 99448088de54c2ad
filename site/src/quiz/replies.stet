// Reads a number and its unit, or a ratio, as a student might write them.
import unicode

// `percent_of` is a composition, and names the substance that it counts.
pub type Unit = celsius | grams | seconds | percent | percent_of(Text)

// What's written after a number, with any space that it needs.
pub fn Unit.text(self) -> Text {
  match self {
    :celsius => " °C"
    :grams => " g"
    :seconds => " s"
    :percent => "%"
    :percent_of(name) => "% {name}"
  }
}

// These are in the form that `bare` gives.
fn Unit.spellings(self) -> List<Text> {
  percents: List<Text> = ["", "%", "wt%", "percent"]
  match self {
    :celsius => ["", "°", "deg", "degrees"].flat_map(word => [word, "{word}c", "{word}celsius"])
    :grams => ["", "g", "gram", "grams"]
    :seconds => ["", "s", "sec", "secs", "second", "seconds"]
    :percent => percents
    :percent_of(name) => percents.flat_map(sign => [sign, "{sign}{bare(name)}"])
  }
}

// Text without the things that people differ over: capitals, spaces, points, subscripts and which
// ring is used for degrees.
fn bare(text: Str) -> Text {
  var kept = ""
  for letter in unicode.lower(text).chars {
    match letter {
      ' ' | '.' => {}
      'º' | '˚' => kept += "°"
      '℃' => kept += "°c"
      '₀'..='₉' => kept += "{Int(letter) - Int('₀')}"
      else => kept.push_char(letter)
    }
  }

  kept
}

const numeral = ascii_set("+-.,0123456789")

// What a reply could mean. That's nothing unless it's one number, with `unit` after it or with no
// unit at all. Some people write a comma for the decimal point and some after the thousands, so
// "1,274" could mean two things.
pub fn numbers_in(reply: Str, unit: Unit) -> List<F64> {
  text = unicode.trim(reply)
  (sign, unsigned) = if text.strip_prefix("−") is some(rest) { ("-", rest) } else { ("", text) }
  digits = unsigned.first_bytes(unsigned.bytes.skip(0, numeral))
  ending = unsigned.strip_prefix(digits) else panic("the digits are its start")
  if not unit.spellings().has(bare(ending)) { return [] }

  var forms: List<Text> = [digits.replace(",", ".")]
  if digits.cut(',').1 is some(rest) and rest.cut('.').0.size == 3 {
    forms.push(digits.replace(",", ""))
  }

  forms.filter_map(form => "{sign}{form}".to_float())
}

type Term = Decimal(6)

// The two sides of a ratio, in millionths.
pub fn ratio_in(reply: Str) -> (Int, Int)? {
  (left, some(right)) = reply.replace("：", ":").replace("∶", ":").cut(':') else return none
  (try term_in(left), try term_in(right))
}

// It has to be above 0, or 0:0 would equal any ratio.
fn term_in(text: Str) -> Int? {
  digits = unicode.trim(text)
  if digits.bytes.skip(0, numeral) < digits.size { return none }
  term = try Term.read(digits.replace(",", "."))
  if term.units > 0 { term.units } else { none }
}
