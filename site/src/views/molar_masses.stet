// The two molar masses, and the formula that they give the compound.
import ../rules/diagram { Side }
import ../rules/units { MolarMass, brief, heaviest, lightest }
import ../rules/wording { formula_text }
import ../state/bench
import ./entry_fields { MolarMassField }

pub view MolarMasses() {
  var complaint = ""

  task forget {
    restart on bench.kept

    @complaint = ""
  }

  fn enter(side: Side, entry: Int?) {
    mass = if entry is some(hundredths) { MolarMass.of(hundredths) } else { none }
    @complaint = if entry is not none and mass is none {
      "Not changed. A molar mass has to be from {brief(lightest)} to {brief(heaviest)} g/mol, or left empty."
    } else {
      bench.set_molar_mass(side, mass)
      ""
    }
  }

  <div class="field-pair">
    for side in Side.all {
      <MolarMassField
        label="Molar mass of {bench.system.name(side)}"
        mass={bench.system.molar_mass(side).map(it => Int(it))}
        on.enter={enter(side, value)}
        on.refuse={@complaint = value}
      />
    }
  </div>
  if not @complaint.is_empty() { <p class="complaint" role="alert">{@complaint}</p> }
  <p class="formula" role="status">
    if bench.system.analysis() is some(analysis) {
      if analysis.formula() is some(formula) {
        "Formula: " <strong>{formula_text(bench.system, formula)}</strong>
      } else {
        "No simple formula fits this composition."
      }
    } else {
      "Give both molar masses to find the formula."
    }
  </p>
}
