// What the sample is made of right now, and how that was worked out.
import fields
import extra/data_table
import ../rules/ledger { Entry }
import ../rules/units {
  Mass, brief, hundred_grams, hundredths, least_mass, most_mass, temperature_text, whole,
}
import ../rules/wording { phase_name, symbol }
import ../state/bench
import ../state/crucible
import ./entry_fields { MassField, ShareField, TemperatureField }
import ./lever { Lever }
import ./microscope { Microscope }

pub view Readout() {
  <div class="readout">
    <SampleFields/>
    <hgroup>
      <h2>{crucible.entries.map(entry => symbol(bench.system, entry.phase)).join(" + ")}</h2>
      <p>{situation()}</p>
    </hgroup>
    <Microscope/>
    <Lever/>
    <Ledger/>
  </div>
}

fn situation() -> Str {
  if crucible.is_pausing and crucible.mixture.has(:liquid) { return "Freezing without cooling" }
  match crucible.entries.map(entry => entry.phase) {
    [:liquid] => "All liquid"
    [:liquid, _] => "Crystals in a liquid"
    [_] => "One solid"
    else => "Two solids"
  }
}

view SampleFields() {
  // Why a composition or a temperature was refused, until the sample is next placed or the diagram
  // changes. It outlasts the cooling, which would otherwise clear it before it could be read.
  var complaint = ""

  // This lasts until the next entry.
  var is_mass_refused = false

  task forget {
    restart on crucible.placings, bench.kept

    @complaint = ""
  }

  fn place(composition: Int, temperature: Int) {
    @is_mass_refused = false
    (floor, ceiling) = (bench.shape.floor, bench.shape.ceiling)
    @complaint = if not (0 <= composition <= whole) {
      "A composition is between 0% and 100%."
    } else if not (floor <= temperature <= ceiling) {
      "This diagram runs from {temperature_text(floor)} to {temperature_text(ceiling)}."
    } else {
      crucible.place(composition, temperature)
      ""
    }
  }

  fn refuse(reason: Str) {
    @is_mass_refused = false
    @complaint = reason
  }

  fn enter_mass(entry: Mass?) {
    @complaint = ""
    @is_mass_refused = entry is none
    if entry is some(mass) { crucible.set_mass(mass) }
  }

  <div class="field-pair sample-fields">
    <ShareField
      label="Composition"
      unit="% {bench.system.name_b}"
      share={crucible.overall}
      on.enter={place(value, crucible.instant.temperature)}
      on.refuse={refuse(value)}
    />
    <TemperatureField
      label="Temperature"
      temperature={crucible.instant.temperature}
      on.enter={place(crucible.overall, value)}
      on.refuse={refuse(value)}
    />
    <MassField label="Mass" mass={crucible.mass} on.enter={enter_mass(value)}/>
  </div>
  if not @complaint.is_empty() { <p class="complaint" role="alert">{@complaint}</p> }
  if @is_mass_refused {
    <p class="complaint" role="alert">
      "Not changed. A mass has to be a number from {brief(least_mass)} to {brief(most_mass)} g, with up to two decimals."
    </p>
  }
}

data Line { phase: Text, mass: Text, composition: Text, mass_of_b: Text }
Line is fields.Fields

fn line(name: Str, mass: Int, composition: Int, mass_of_b: Int) -> Line {
  Line {
    phase: name,
    mass: "{hundredths(mass)} g",
    composition: "{hundredths(composition)}%",
    mass_of_b: "{hundredths(mass_of_b)} g",
  }
}

fn lines_of(entries: [Entry]) -> List<Line> {
  var lines = entries.map(entry => {
    line(phase_name(bench.system, entry.phase), entry.mass, entry.composition, entry.mass_of_b)
  })

  (mass, mass_of_b) = (entries.sum(entry => entry.mass), entries.sum(entry => entry.mass_of_b))
  lines.push(line("Total", mass, crucible.overall, mass_of_b))
  lines
}

view Ledger() {
  live columns = [
    data_table.column("phase", "Phase", sortable: false),
    data_table.column("mass", "Mass", sortable: false, numeric: true),
    data_table.column("composition", "% {bench.system.name_b}", sortable: false, numeric: true),
    data_table.column("mass_of_b", "{bench.system.name_b} in it", sortable: false, numeric: true),
  ]

  live table = data_table.table(lines_of(crucible.amounts), row => row.phase, @columns)
  live mass_of_b = crucible.amounts.sum(entry => entry.mass_of_b)
  live grams = "{brief(crucible.mass)} g"
  live basis = if crucible.mass == hundred_grams { "every {@grams}" } else { @grams }

  <data_table.Table
    table={@table}
    label="Amounts in {@grams} of the sample"
    class="ledger"
    cards={false}
  />
  <p class="balance">
    "The phases hold {brief(@mass_of_b)} g of {bench.system.name_b} in {@basis}, just as the whole sample does."
  </p>
}
