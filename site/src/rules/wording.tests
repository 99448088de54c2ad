import ./diagram { Side }
import ./drawn { Distance, Dragged }
import ./editing { Setting, slide, value_of }
import ./systems { Preset }

fn says(fault: Fault, words: Str) -> Bool {
  fault_text(Preset.lead_tin.system(), fault).contains(words)
}

test "a reason's words name the substance on its side" {
  (side, own, other) = each((Side.a, "Pb", "Sn"), (Side.b, "Sn", "Pb"))
  expect says(
    :melts_below_eutectic(side.slope()),
    "has to stay at least 1 °C below the melting point of {own}.",
  )
  expect says(
    :limit_meets_eutectic(side.slope()),
    "The solubility limit on the {own} side has to stay",
  )
  expect says(:solidus_crosses_liquidus(side), "would cross the liquidus on the {own} side,")
  expect says(:dissolves_more_when_cold(side), "Solid {own} dissolves the most {other} at")
  expect says(
    :above_ceiling(side.slope().solid),
    "The melting point of {own} has to stay at least 1 °C below the top",
  )
}

test "the reasons that have no side say which range was left" {
  expect says(
    :below_floor(:only),
    "The eutectic has to stay at least 1 °C above the bottom of the axis.",
  )
  expect says(
    :below_cold_limits(:only),
    "The cold limits have to stay at least 1 °C below the eutectic.",
  )
  expect says(:doubles_back, "close to doubling back")
  expect says(:share_out_of_range, "between 0% and 100%")
  expect says(:temperature_out_of_range, "between −273 °C and 4000 °C")
}

test "a move that's stopped before two things meet is told the gap that's left" (
  dragged: Dragged,
  setting: Setting,
  distance: Distance,
) {
  diagram = dragged.diagram()
  if not setting.is_on(diagram.shape) { return }
  stopped = slide(diagram, setting, value_of(diagram.shape, setting) + distance)
  (shape, fault) = (stopped.diagram.shape, stopped.stopped_by else return)
  gap = match fault {
    :melts_below_eutectic(slope) =>
      temperature_text(shape.top(slope).temperature - shape.foot(slope).temperature)
    :limit_meets_eutectic(slope) =>
      share_text(slope.depth(shape.foot(slope).share) - slope.depth(shape.limit(slope)))
    :above_ceiling(solid) => temperature_text(shape.ceiling - shape.pure(solid).temperature)
    :below_floor(eutectic) => temperature_text(shape.eutectic(eutectic).temperature - shape.floor)
    :below_cold_limits(eutectic) =>
      temperature_text(shape.eutectic(eutectic).temperature - shape.cold_temperature)
    :solidus_crosses_liquidus(_) | :dissolves_more_when_cold(_) => return
    :doubles_back | :share_out_of_range | :temperature_out_of_range => return
  }

  expect says(fault, "at least {gap} ")
}

test "a formula leaves out a 1, and brackets a name that isn't like an element's symbol" {
  expect formula_text(Preset.lead_tin.system(), Formula { m: 1, n: 6 }) == "PbSn₆"
  expect formula_text(Preset.plain.system(), Formula { m: 5, n: 4 }) == "A₅B₄"
  expect formula_text(Preset.benzene_naphthalene.system(), Formula { m: 3, n: 1 })
    == "(C₆H₆)₃(C₁₀H₈)"
}
