import ../rules/systems { Preset }
import ./paper { SetNumber, write }

fn asked(preset: Preset) -> Question {
  formula_ratio(preset.system()) else panic("there's no formula")
}

test "the question gives the molar masses, and the working gives the formula" {
  expect asked(:magnesium_lead).prompt
    == "The compound γ is MgₘPbₙ, where m and n are whole numbers up to 6. The molar mass of Mg is 24.31 g/mol, and that of Pb is 207.2 g/mol. What is the ratio m : n?"
  expect asked(:magnesium_lead).working
    == "γ has 81% Pb, so 100 g of it holds 19 ÷ 24.31 = 0.7816 mol of Mg and 81 ÷ 207.2 = 0.3909 mol of Pb. The nearest simple ratio is 2:1, so γ is Mg₂Pb."
  expect asked(:plain_compound).working.contains("40 ÷ 20 = 2 mol of A and 60 ÷ 60 = 1 mol of B.")
}

test "a reply is right if it's the same ratio, and is handed back if it isn't a ratio" {
  answer = asked(:plain_compound).answer
  for reply in ["2:1", "2 : 1", "4:2", " 2 ∶1 ", "2：1", "1:0.5", "0,5:0,25"] {
    expect answer.mark(reply) == :right
  }

  for reply in ["1:2", "1:1", "2.01:1", "900000000000:1"] { expect answer.mark(reply) == :wrong }
  for reply in ["2", "", ":", "2:", "0:0", "2:0", "-2:-1", "2:1:1", "2:1 or 1:2", "A2B", "2e0:1"] {
    expect answer.mark(reply) == :unreadable
  }
}

test "every set ends with the question, and nothing else in it gives the formula away" (
  number: SetNumber,
) {
  questions = write(Preset.plain_compound.system(), number)
  expect questions.last() == asked(:plain_compound)
  expect not questions.any(it => it.prompt.contains("A₂B") or it.prompt.contains("2:1"))
  expect questions.count(it => it.working.contains("A₂B")) == 1
}
