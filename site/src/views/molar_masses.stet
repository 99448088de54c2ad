// The two molar masses, and the formula that they give the compound.
import ../rules/diagram { Side }
import ../rules/units { MolarMass, brief, heaviest, lightest }
import ../rules/wording { formula_text }
import ../state/bench
import ./entry_fields { MolarMassField }

pub view MolarMasses() {
  var is_refused = false

  task forget {
    restart on bench.kept

    @is_refused = false
  }

  fn enter(side: Side, entry: Int?) {
    mass = if entry is some(hundredths) { MolarMass.of(hundredths) } else { none }
    @is_refused = entry is not none and mass is none
    if not @is_refused { bench.set_molar_mass(side, mass) }
  }

  <div class="field-pair">
    for side in Side.all {
      <MolarMassField
        label="Molar mass of {bench.system.name(side)}"
        mass={bench.system.molar_mass(side).map(it => Int(it))}
        on.enter={enter(side, value)}
      />
    }
  </div>
  if @is_refused {
    <p class="complaint" role="alert">
      "Not changed. A molar mass has to be from {brief(lightest)} to {brief(heaviest)} g/mol, or left empty."
    </p>
  }
  <p class="formula" role="status">
    if bench.system.analysis() is some(analysis) {
      if analysis.formula() is some(formula) {
        "Formula: " <strong>{formula_text(bench.system, formula)}</strong>
      } else {
        "No simple formula fits this composition."
      }
    } else {
      "Give both molar masses to find the formula."
    }
  </p>
}
