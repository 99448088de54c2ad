// The rules count in whole numbers, so that a point is exactly on one side of a boundary, and
// amounts add up exactly.
import unicode

// A share of the whole by mass, in hundredths of a percent.
pub const whole = 10_000
pub const percent = 100
pub type Share = Int where 0 <= it <= whole

// Temperatures are in tenths of a degree Celsius.
pub const degree = 10
pub const coldest = -273 * degree
pub const hottest = 4000 * degree
pub type Temperature = Int where coldest <= it <= hottest

// A sample's mass is in hundredths of a gram.
pub const gram = 100
pub const least_mass = gram / 10
pub const most_mass = 10_000 * gram
pub type Mass = Int where least_mass <= it <= most_mass

// In this much, a phase's mass is also its share in hundredths of a percent.
pub const hundred_grams = 100 * gram

// Molar masses are in hundredths of a gram per mole.
pub const lightest = 100
pub const heaviest = 200_000
pub type MolarMass = Int where lightest <= it <= heaviest

pub type Places = Int where 1 <= it <= 2

const minus_signs: List<Text> = ["-", "−", "－"]

// Reads a typed number as a count of tenths or hundredths, with a point or a comma before any
// decimals. A decimal too many is refused even if it's 0, since "1,000" and "1.000" are how many
// people write a thousand. A number that's too long to count comes out beyond every range.
pub fn read_number(entry: Str, places: Places) -> Int? {
  text = unicode.trim(entry).replace(",", ".")
  sign = minus_signs.first_where(it => text.starts_with(it)) else ""
  (units, rest) = (text.strip_prefix(sign) else panic("the sign is its start")).cut('.')
  decimals = rest else ""
  if decimals.size > places or (units.is_empty() and decimals.is_empty()) { return none }
  count: Int = try "{units}{decimals.pad_end(places, fill: '0')}".bytes.parse_size_clamped()
  if sign.is_empty() { count } else { -count }
}

pub fn read_mass(entry: Str) -> Mass? { Mass.of(try read_number(entry, 2)) }

// Writes a count of hundredths with both decimals, for a column of figures.
pub fn hundredths(count: Int) -> Text {
  sign = if count < 0 { "−" } else { "" }
  "{sign}{count.abs() / 100}.{(count.abs() % 100).zero_pad(2)}"
}

// Writes a count of hundredths as briefly as it can without rounding.
pub fn brief(count: Int) -> Text {
  full = hundredths(count)
  full.strip_suffix(".00") else full.strip_suffix("0") else full
}

pub fn share_text(share: Int) -> Text { "{brief(share)}%" }

pub fn degrees(temperature: Int) -> Text { brief(temperature * 10) }

pub fn temperature_text(temperature: Int) -> Text { "{degrees(temperature)} °C" }

// The multiple of `step` that is nearest to `value`.
pub fn snap(value: Int, step: Int) -> Int {
  require step > 0

  (value + step / 2).floor_div(step) * step
}

expect hundredths(4000) == "40.00" and hundredths(5) == "0.05"
expect [0, 5, 150, 1831, 10_000].map(share_text) == ["0%", "0.05%", "1.5%", "18.31%", "100%"]
expect [3275, 1000, -5].map(temperature_text) == ["327.5 °C", "100 °C", "−0.5 °C"]
expect [24, 25, -24, -26].map(value => snap(value, 50)) == [0, 50, 0, -50]

test read_number {
  "627,5", 1   => 6275
  " −50 ", 1   => -500
  "－.5", 1    => -5
  "007.", 2    => 700
  "24,3", 2    => 2430
  "10.50", 1   => none
  "1,008", 2   => none
  "1,064.5", 1 => none
  "1.2,", 2    => none
  "1.-2", 2    => none
  "--5", 1     => none
  "- 5", 1     => none
  "+5", 1      => none
  "-", 1       => none
  "-,", 1      => none
  "", 2        => none
}

type Digit = Int where 0 <= it <= 9

test "a number is read exactly, unless it has too many decimals" (
  units: u32,
  decimals: List<Digit>,
  places: Places,
) {
  (sign, mark) = (each("", "-", "−"), each(".", ","))
  var count = Int(units)
  for place in 0..places { count = 10 * count + (decimals.get(place) else 0) }
  read = read_number("{sign}{units}{mark}{decimals.map(digit => "{digit}").join("")}", places)
  expect read == if decimals.size > places { none } else if sign == "" { count } else { -count }
}

test "a mass is from 0.1 to 10000 g, with up to two decimals" {
  expect ["0.1", ".25", " 12.8 ", "12,85", "350", "10000.00"].filter_map(read_mass)
    == [10, 25, 1280, 1285, 35_000, 1_000_000]
  for entry in [
    "0.09", "10000.01", "-5", "1.234", "1,000", "1.000", "1e3", "1.2.", ".", "", "5 kg",
  ] {
    expect read_mass(entry) is none
  }

  expect read_mass("9".repeat(40)) is none
}

test "every mass reads back as it's written" (mass: Mass) {
  expect read_mass(brief(mass)) == mass and read_mass(hundredths(mass)) == mass
}
