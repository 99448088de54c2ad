// The question that asks for a compound's formula.
import ../rules/cooling { Instant }
import ../rules/systems { System }
import ../rules/units { MolarMass, brief, whole }
import ../rules/wording { composition_text, formula_text, with_subscripts }
import ./marking { Answer }
import ./question { Question }

pub fn formula_ratio(system: System) -> Question? {
  analysis = try system.analysis()
  formula = try analysis.formula()
  answer = Answer.ratio(formula)
  of_a = moles(whole - analysis.share, analysis.mass_a)
  of_b = moles(analysis.share, analysis.mass_b)
  Question {
    topic: "Formula",
    prompt: "The compound γ is {with_subscripts(system, "ₘ", "ₙ")}, where m and n are whole numbers up to 6. The molar mass of {system.name_a} is {brief(analysis.mass_a)} g/mol, and that of {system.name_b} is {brief(analysis.mass_b)} g/mol. What is the ratio m : n?",
    answer,
    working: "γ has {composition_text(system, analysis.share)}, so 100 g of it holds {of_a} of {system.name_a} and {of_b} of {system.name_b}. The nearest simple ratio is {answer.text()}, so γ is {formula_text(system, formula)}.",
    overall: analysis.share,
    instant: Instant { temperature: system.diagram.shape.compound().peak.temperature },
  }
}

// The sum for how much of a substance is in 100 g, to four decimals.
fn moles(share: Int, mass: MolarMass) -> Text {
  var figure = (F64(share) / F64(mass)).to_fixed(4)
  while figure.ends_with("0") { figure.truncate(figure.size - 1) }
  "{brief(share)} ÷ {brief(mass)} = {figure.strip_suffix(".") else figure} mol"
}
