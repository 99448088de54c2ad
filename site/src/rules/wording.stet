// What the page calls phases, regions, diagrams and faults.
import ./diagram { Eutectic, Fault, Solid, Spot }
import ./formula { Count, Formula }
import ./regions { Phase, Region }
import ./systems { System }
import ./units { coldest, hottest, share_text, temperature_text }

// A solid that dissolves nothing is just the pure substance, and goes by that name.
pub fn is_pure_solid(system: System, solid: Solid) -> Bool {
  match solid {
    :a => system.diagram.shape.a.limit == 0
    :b => system.diagram.shape.b.limit == 0
    :compound => false
  }
}

pub fn substance(system: System, solid: Solid) -> Text {
  match solid {
    :a => system.name_a
    :b => system.name_b
    :compound => "the compound"
  }
}

pub fn symbol(system: System, phase: Phase) -> Text {
  match phase {
    :liquid => "L"
    :solid(solid) if is_pure_solid(system, solid) => "{substance(system, solid)}(s)"
    :solid(:a) => "α"
    :solid(:b) => "β"
    :solid(:compound) => "γ"
  }
}

// The name to use in a sentence.
pub fn phase_name(system: System, phase: Phase) -> Text {
  match phase {
    :liquid => "liquid"
    :solid(solid) if is_pure_solid(system, solid) => "solid {substance(system, solid)}"
    :solid(_) => symbol(system, phase)
  }
}

pub table eutectic_name(eutectic: Eutectic) -> Str {
  :only  => "eutectic"
  :left  => "left eutectic"
  :right => "right eutectic"
}

// The same, to start a label with.
pub table eutectic_label(eutectic: Eutectic) -> Str {
  :only  => "Eutectic"
  :left  => "Left eutectic"
  :right => "Right eutectic"
}

pub fn region_label(system: System, region: Region) -> Text {
  region.phases().map(phase => symbol(system, phase)).join(" + ")
}

pub fn composition_text(system: System, share: Int) -> Text {
  "{share_text(share)} {system.name_b}"
}

pub fn formula_text(system: System, formula: Formula) -> Text {
  with_subscripts(system, subscript(formula.m), subscript(formula.n))
}

table subscript(count: Count) -> Str {
  1    => ""
  2    => "₂"
  3    => "₃"
  4    => "₄"
  5    => "₅"
  else => "₆"
}

pub fn with_subscripts(system: System, of_a: Str, of_b: Str) -> Text {
  "{bracketed(system.name_a)}{of_a}{bracketed(system.name_b)}{of_b}"
}

// Two parts of C₆H₆ would read as C₆H₆₂, so only a name that's like an element's symbol goes bare.
fn bracketed(name: Str) -> Text {
  match name.bytes {
    ['A'..='Z'] | ['A'..='Z', 'a'..='z'] => name
    else => "({name})"
  }
}

pub fn spot_text(spot: Spot) -> Text {
  "{share_text(spot.share)}, {temperature_text(spot.temperature)}"
}

pub fn fault_text(system: System, fault: Fault) -> Text {
  shape = system.diagram.shape
  match fault {
    :melts_below_eutectic(slope) if shape.has_compound() => "The {eutectic_name(shape.eutectic_of(slope))} has to stay at least 1 °C below the melting point of {substance(system, slope.solid)}."
    :melts_below_eutectic(slope) => "The eutectic is the mixture that melts lowest, so it has to stay at least 1 °C below the melting point of {substance(system, slope.solid)}."
    :limit_meets_eutectic(slope) if slope.solid == :compound => "The compound and the {eutectic_name(shape.eutectic_of(slope))} have to stay at least 1% apart, with the compound between the two eutectics."
    :limit_meets_eutectic(slope) => "The solubility limit on the {system.name(slope.side)} side has to stay at least 1% short of the {eutectic_name(shape.eutectic_of(slope))}, to keep the solidus from crossing the liquidus."
    :solidus_crosses_liquidus(side) => "The solidus would cross the liquidus on the {system.name(side)} side, so a mixture would finish freezing before it had started."
    :dissolves_more_when_cold(side) => "The solvus would lean past the solubility limit. Solid {system.name(side)} dissolves the most {system.name(side.other())} at the {eutectic_name(shape.eutectic_of(side.slope()))} temperature, and no more as it cools."
    :above_ceiling(solid) => "The melting point of {substance(system, solid)} has to stay at least 1 °C below the top of the axis."
    :below_floor(eutectic) =>
      "The {eutectic_name(eutectic)} has to stay at least 1 °C above the bottom of the axis."
    :below_cold_limits(eutectic) =>
      "The cold limits have to stay at least 1 °C below the {eutectic_name(eutectic)}."
    :doubles_back =>
      "The boundary would be close to doubling back, so that a cooling sample crossed it twice."
    :share_out_of_range => "A composition has to stay between 0% and 100%."
    :temperature_out_of_range => "A temperature has to stay between {temperature_text(coldest)} and {temperature_text(hottest)}."
  }
}
