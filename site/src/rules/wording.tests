import ./systems { Preset }

fn says(fault: Fault, words: Str) -> Bool {
  fault_text(Preset.lead_tin.system(), fault).contains(words)
}

test "a reason's words name the substance on its side" {
  (side, own, other) = each((Side.a, "Pb", "Sn"), (Side.b, "Sn", "Pb"))
  expect says(:melts_below_eutectic(side), "has to stay below the melting point of {own}.")
  expect says(:limit_meets_eutectic(side), "The solubility limit on the {own} side has to stay")
  expect says(:solidus_crosses_liquidus(side), "would cross the liquidus on the {own} side,")
  expect says(:dissolves_more_when_cold(side), "Solid {own} dissolves the most {other} at")
  expect says(:above_ceiling(side), "The melting point of {own} has to stay below the top")
}

test "the reasons that have no side say which range was left" {
  expect says(:below_floor, "The eutectic has to stay above the bottom of the axis.")
  expect says(:doubles_back, "close to doubling back")
  expect says(:share_out_of_range, "between 0% and 100%")
  expect says(:temperature_out_of_range, "between −273 °C and 4000 °C")
}
