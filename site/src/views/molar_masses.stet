// The two molar masses, and the formula that they give the compound.
import ../rules/diagram { Side }
import ../rules/wording { formula_text }
import ../state/bench
import ./entry_fields { NumberField, molar_mass_in }
import ./refusals { Complaint, complaint }

pub view MolarMasses() {
  live refused = complaint()

  <div class="field-pair">
    for side in Side.all {
      <NumberField
        label="Molar mass of {bench.system.name(side)}"
        measure={:molar_mass}
        count={bench.system.molar_mass(side).map(it => Int(it))}
        on.enter={@refused.attempt(
          :diagram,
          () => bench.set_molar_mass(side, molar_mass_in(value)),
        )}
      />
    }
  </div>
  <Complaint of={@refused}/>
  <p class="formula" role="status">
    if bench.system.analysis() is some(analysis) {
      if analysis.formula() is some(formula) {
        "Formula: " <strong>{formula_text(bench.system, formula)}</strong>
      } else {
        "No simple formula fits this composition."
      }
    } else {
      "Give both molar masses to find the formula."
    }
  </p>
}
