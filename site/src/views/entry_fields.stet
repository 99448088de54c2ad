// Fields for a composition, a temperature, a mass and a molar mass. Each reports its value once
// Enter is pressed or the focus leaves, in the units that the rules count in. They're tied to text
// and read it by `read_number`, since a field that's tied to a number goes by the browser's
// language. Text that isn't a number is refused with the reason, and the field goes back to its
// value.
import unicode
import ../rules/editing { Wish }
import ../rules/units { Mass, brief, hundredths, read_mass, read_number }

type Celsius = Decimal(1)

pub view ShareField(label: Str, unit: Str, share: Int, on.enter: Wish, on.refuse: Text) {
  fn enter(entry: Str) {
    count = read_number(entry, 2) else return on.refuse(how_to_type("composition", "two decimals"))
    on.enter(within_reach(count))
  }

  <Labeled label={label} unit={unit}>
    <input
      aria-label={label}
      inputmode="decimal"
      value={hundredths(share)}
      on.change={enter(value)}
    />
  </Labeled>
}

// This has no `inputmode`, since a phone's decimal keypad has no minus sign.
pub view TemperatureField(label: Str, temperature: Int, on.enter: Wish, on.refuse: Text) {
  fn enter(entry: Str) {
    count = read_number(entry, 1) else return on.refuse(how_to_type("temperature", "one decimal"))
    on.enter(within_reach(count))
  }

  <Labeled label={label} unit="°C">
    <input aria-label={label} value={Celsius.units(temperature).text()} on.change={enter(value)}/>
  </Labeled>
}

// This reports none for anything that isn't a mass, since one message covers its range too.
pub view MassField(label: Str, mass: Mass, on.enter: Mass?) {
  <Labeled label={label} unit="g">
    <input
      aria-label={label}
      inputmode="decimal"
      value={brief(mass)}
      on.change={on.enter(read_mass(value))}
    />
  </Labeled>
}

// This one may be left empty.
pub view MolarMassField(label: Str, mass: Int?, on.enter: Int?, on.refuse: Text) {
  fn enter(entry: Str) {
    if unicode.trim(entry).is_empty() { return on.enter(none) }
    count = read_number(entry, 2) else return on.refuse(how_to_type("molar mass", "two decimals"))
    on.enter(count)
  }

  <Labeled label={label} unit="g/mol">
    <input
      aria-label={label}
      inputmode="decimal"
      value={mass.map(hundredths) else ""}
      on.change={enter(value)}
    />
  </Labeled>
}

view Labeled(label: Str, unit: Str, children: view()) {
  <label>
    <span>{label}</span>
    <span class="input">children()<span class="unit">{unit}</span></span>
  </label>
}

fn how_to_type(quantity: Str, decimals: Str) -> Text {
  "Not changed. A {quantity} has to be in plain digits, with up to {decimals} and no mark for thousands."
}

// A value that's this far out is refused for the same reason as one that's further out still.
fn within_reach(value: Int) -> Wish { value.clamp(-1_000_000, 1_000_000) }
