// Fields for a composition, a temperature, a mass and a molar mass. Each reports its value once
// Enter is pressed or the focus leaves, in the units that the rules count in.
import ../rules/editing { Wish }
import ../rules/units { Mass, brief, read_mass }

type Percent = Decimal(2)
type Celsius = Decimal(1)
type GramsPerMole = Decimal(2)

pub view ShareField(label: Str, unit: Str, share: Int, on.enter: Wish) {
  <Labeled label={label} unit={unit}>
    <input
      aria-label={label}
      inputmode="decimal"
      value={Percent.units(share)}
      on.change={on.enter(within_reach(value.units))}
    />
  </Labeled>
}

// This has no `inputmode`, since a phone's decimal keypad has no minus sign.
pub view TemperatureField(label: Str, temperature: Int, on.enter: Wish) {
  <Labeled label={label} unit="°C">
    <input
      aria-label={label}
      value={Celsius.units(temperature)}
      on.change={on.enter(within_reach(value.units))}
    />
  </Labeled>
}

// This reads its own text, so that it can report none for anything that isn't a mass.
pub view MassField(label: Str, mass: Mass, on.enter: Mass?) {
  <Labeled label={label} unit="g">
    <input
      aria-label={label}
      inputmode="decimal"
      value={brief(mass)}
      on.change={on.enter(read_mass(value))}
    />
  </Labeled>
}

// This one may be left empty.
pub view MolarMassField(label: Str, mass: Int?, on.enter: Int?) {
  <Labeled label={label} unit="g/mol">
    <input
      aria-label={label}
      inputmode="decimal"
      value={mass.map(it => GramsPerMole.units(it))}
      on.change={on.enter(value.map(it => it.units))}
    />
  </Labeled>
}

view Labeled(label: Str, unit: Str, children: view()) {
  <label>
    <span>{label}</span>
    <span class="input">children()<span class="unit">{unit}</span></span>
  </label>
}

// A value that's this far out is refused for the same reason as one that's further out still.
fn within_reach(value: Int) -> Wish { value.clamp(-1_000_000, 1_000_000) }
