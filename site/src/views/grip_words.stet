// What each grip is called, and what it stands for.
import ../drawing/grips { Grip, sideways }
import ../rules/editing { value_of }
import ../rules/systems { System }
import ../rules/units { temperature_text }
import ../rules/wording { composition_text, eutectic_label }

pub fn name(system: System, grip: Grip) -> Text {
  match grip {
    :melting_point(side) => "Melting point of {system.name(side)}"
    :peak => "Compound's peak"
    :compound_line => "Compound's line"
    :eutectic(eutectic) => "{eutectic_label(eutectic)} point"
    :eutectic_line(eutectic) => "{eutectic_label(eutectic)} line"
    :limit(side) => "Solubility limit in {system.name(side)}"
    :cold_limit(side) => "Cold solubility in {system.name(side)}"
    :bend(:liquidus, :left_of_peak) => "Liquidus left of the peak"
    :bend(:liquidus, :right_of_peak) => "Liquidus right of the peak"
    :bend(:liquidus, slope) => "Liquidus on the {system.name(slope.side)} side"
    :bend(:solidus, slope) => "Solidus on the {system.name(slope.side)} side"
    :bend(:solvus, slope) => "Solvus on the {system.name(slope.side)} side"
  }
}

pub fn meaning(system: System, grip: Grip) -> Text {
  match grip {
    :melting_point(side) => "Pure {system.name(side)} freezes here, all at one temperature."
    :peak => "The compound, γ, freezes here, all at one temperature."
    :compound_line => "γ dissolves nothing, so it only has this one composition."
    :eutectic(:only) => "The mixture that melts at the lowest temperature."
    :eutectic(_) => "The mixture that melts lowest on this side of the compound."
    :eutectic_line(_) => "Any liquid that's left freezes here, into both solids at once."
    :limit(side) =>
      "The most {system.name(side.other())} that solid {system.name(side)} can dissolve."
    :cold_limit(side) => "How much {system.name(side.other())} stays dissolved at {temperature_text(system.diagram.shape.cold_temperature)} and below."
    :bend(:liquidus, _) => "A cooling liquid starts to freeze on this line."
    :bend(:solidus, _) => "The composition of the crystals that the liquid is in balance with."
    :bend(:solvus, _) => "Past this line, one solid splits into two."
  }
}

// What a screen reader says that a handle is set to.
pub fn value(system: System, grip: Grip) -> Text {
  shape = system.diagram.shape
  var parts = List<Text>()
  if sideways(grip) is some(setting) {
    number = value_of(shape, setting)
    parts.push(if grip is :bend(_, _) { "bend {number}" } else { composition_text(system, number) })
  }

  if grips.upright(grip) is some(setting) { parts.push(temperature_text(value_of(shape, setting))) }
  parts.join(", ")
}
