// The fields that take a number, and how what's typed in each is read. A field is tied to text,
// since one that's tied to a number goes by the browser's language. It reports that text once Enter
// is pressed or the focus leaves, and then shows the value in use again.
import unicode
import ../rules/editing { Wish }
import ../rules/units {
  Mass, MolarMass, Places, brief, heaviest, hundredths, least_mass, lightest, most_mass, read_mass,
  read_number,
}
import ../state/bench
import ./refusals { Refusal }

pub table Measure | noun: Str     | places: Places {
  composition     | "composition" | 2
  temperature     | "temperature" | 1
  mass            | "mass"        | 2
  molar_mass      | "molar mass"  | 2
}

// `count` is in the units that the rules count in, and none leaves the field empty.
pub view NumberField(label: Str, measure: Measure, count: Int?, on.enter: Text) {
  // A phone's decimal keypad has no minus sign.
  <label>
    <span>{label}</span>
    <span class="input">
      <input
        aria-label={label}
        inputmode={if measure == :temperature { none } else { some("decimal") }}
        value={count.map(it => measure.written(it)) else ""}
        on.change={on.enter(value)}
      />
      <span class="unit">{measure.unit()}</span>
    </span>
  </label>
}

type Celsius = Decimal(1)

fn Measure.written(self, count: Int) -> Text {
  match self {
    :composition | :molar_mass => hundredths(count)
    :temperature => Celsius.units(count).text()
    :mass => brief(count)
  }
}

fn Measure.unit(self) -> Text {
  match self {
    :composition => "% {bench.system.name_b}"
    :temperature => "°C"
    :mass => "g"
    :molar_mass => "g/mol"
  }
}

// This leaves the number's range to the caller. One that's very far out is brought nearer, where
// it's refused for the same reason.
pub fn number_in(entry: Str, measure: Measure) -> Wish fails Refusal {
  decimals = if measure.places == 1 { "one decimal" } else { "two decimals" }
  count = read_number(entry, measure.places) else fail Refusal {
    reason: "Not changed. A {measure.noun} has to be in plain digits, with up to {decimals} and no mark for thousands.",
  }

  count.clamp(-1_000_000, 1_000_000)
}

// One message covers both a mass's form and its range.
pub fn mass_in(entry: Str) -> Mass fails Refusal {
  read_mass(entry) else fail Refusal {
    reason: "Not changed. A mass has to be a number from {brief(least_mass)} to {brief(most_mass)} g, with up to two decimals.",
  }
}

// This is the one number that may be left empty.
pub fn molar_mass_in(entry: Str) -> MolarMass? fails Refusal {
  if unicode.trim(entry).is_empty() { return none }
  MolarMass.of(number_in(entry, :molar_mass)) else fail Refusal {
    reason: "Not changed. A molar mass has to be from {brief(lightest)} to {brief(heaviest)} g/mol, or left empty.",
  }
}
