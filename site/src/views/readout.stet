// What the sample is made of right now, and how that was worked out.
import fields
import extra/data_table
import ../rules/ledger { Entry }
import ../rules/units { brief, hundred_grams, hundredths, temperature_text, whole }
import ../rules/wording { phase_name, symbol }
import ../state/bench
import ../state/crucible
import ./entry_fields { NumberField, mass_in, number_in }
import ./lever { Lever }
import ./microscope { Microscope }
import ./refusals { Complaint, Refusal, complaint }

pub view Readout() {
  <div class="readout">
    <SampleFields/>
    <hgroup>
      <h2>{crucible.in_percent.map(entry => symbol(bench.system, entry.phase)).join(" + ")}</h2>
      <p>{situation()}</p>
    </hgroup>
    <Microscope/>
    <Lever/>
    <Ledger/>
  </div>
}

fn situation() -> Str {
  if crucible.is_pausing and crucible.mixture.has(:liquid) { return "Freezing without cooling" }
  match crucible.in_percent.map(entry => entry.phase) {
    [:liquid] => "All liquid"
    [:liquid, _] => "Crystals in a liquid"
    [_] => "One solid"
    else => "Two solids"
  }
}

fn enter_composition(entry: Str) fails Refusal {
  composition = number_in(entry, :composition)
  if not (0 <= composition <= whole) {
    fail Refusal { reason: "A composition is between 0% and 100%." }
  }

  crucible.place(composition, crucible.instant.temperature)
}

fn enter_temperature(entry: Str) fails Refusal {
  temperature = number_in(entry, :temperature)
  (floor, ceiling) = (bench.shape.floor, bench.shape.ceiling)
  if not (floor <= temperature <= ceiling) {
    fail Refusal {
      reason: "This diagram runs from {temperature_text(floor)} to {temperature_text(ceiling)}.",
    }
  }

  crucible.place(crucible.overall, temperature)
}

view SampleFields() {
  live refused = complaint()

  <div class="field-pair sample-fields">
    <NumberField
      label="Composition"
      measure={:composition}
      count={crucible.overall}
      on.enter={@refused.attempt(:sample_place, () => enter_composition(value))}
    />
    <NumberField
      label="Temperature"
      measure={:temperature}
      count={crucible.instant.temperature}
      on.enter={@refused.attempt(:sample_place, () => enter_temperature(value))}
    />
    <NumberField
      label="Mass"
      measure={:mass}
      count={crucible.mass}
      on.enter={@refused.attempt(:sample_mass, () => crucible.set_mass(mass_in(value)))}
    />
  </div>
  <Complaint of={@refused}/>
}

data Line { phase: Text, mass: Text, composition: Text, mass_of_b: Text }
Line is fields.Fields

fn line(name: Str, mass: Int, composition: Int, mass_of_b: Int) -> Line {
  Line {
    phase: name,
    mass: "{hundredths(mass)} g",
    composition: "{hundredths(composition)}%",
    mass_of_b: "{hundredths(mass_of_b)} g",
  }
}

fn lines_of(entries: [Entry]) -> List<Line> {
  var lines = entries.map(entry => {
    line(phase_name(bench.system, entry.phase), entry.mass, entry.composition, entry.mass_of_b)
  })

  (mass, mass_of_b) = (entries.sum(entry => entry.mass), entries.sum(entry => entry.mass_of_b))
  lines.push(line("Total", mass, crucible.overall, mass_of_b))
  lines
}

view Ledger() {
  live columns = [
    data_table.column("phase", "Phase", sortable: false),
    data_table.column("mass", "Mass", sortable: false, numeric: true),
    data_table.column("composition", "% {bench.system.name_b}", sortable: false, numeric: true),
    data_table.column("mass_of_b", "{bench.system.name_b} in it", sortable: false, numeric: true),
  ]

  live table = data_table.table(lines_of(crucible.in_grams), row => row.phase, @columns)
  live mass_of_b = crucible.in_grams.sum(entry => entry.mass_of_b)
  live grams = "{brief(crucible.mass)} g"
  live basis = if crucible.mass == hundred_grams { "every {@grams}" } else { @grams }

  <data_table.Table
    table={@table}
    label="Amounts in {@grams} of the sample"
    class="ledger"
    cards={false}
  />
  <p class="balance">
    "The phases hold {brief(@mass_of_b)} g of {bench.system.name_b} in {@basis}, just as the whole sample does."
  </p>
}
