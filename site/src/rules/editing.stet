// Changing a diagram one number at a time, as a drag or a typed value does.
import ./curve { Bow }
import ./diagram { Diagram, Eutectic, Fault, Flank, Shape, Side, Slope, Solid }
import ./reasons { Proposal }
import ./units { Share, Temperature, coldest, degree, hottest }

// One of the numbers in a shape. The two limits are compositions here, as the diagram shows them.
pub type Setting =
  | melting_point(Solid)
  | limit(Side)
  | cold_limit(Side)
  | liquidus_bow(Slope)
  | solidus_bow(Side)
  | solvus_bow(Side)
  | compound_share
  | eutectic_share(Eutectic)
  | eutectic_temperature(Eutectic)
  | cold_temperature
  | floor
  | ceiling

// Whether a shape has this number at all.
pub fn Setting.is_on(self, shape: Shape) -> Bool {
  match self {
    :melting_point(solid) => solid.is_on(shape)
    :liquidus_bow(slope) => slope.is_on(shape)
    :compound_share => shape.has_compound()
    :eutectic_share(eutectic) | :eutectic_temperature(eutectic) => eutectic.is_on(shape)
    else => true
  }
}

// Any value that can be asked for, which reaches far beyond the legal ones.
pub type Wish = Int where -1_000_000 <= it <= 1_000_000

pub fn value_of(shape: Shape, setting: Setting) -> Wish {
  require setting.is_on(shape)

  match setting {
    :melting_point(solid) => shape.pure(solid).temperature
    :limit(side) => side.depth(shape.flank(side).limit)
    :cold_limit(side) => side.depth(shape.flank(side).cold_limit)
    :liquidus_bow(slope) => shape.liquidus_bow(slope)
    :solidus_bow(side) => shape.flank(side).solidus_bow
    :solvus_bow(side) => shape.flank(side).solvus_bow
    :compound_share => shape.compound().peak.share
    :eutectic_share(eutectic) => shape.eutectic(eutectic).share
    :eutectic_temperature(eutectic) => shape.eutectic(eutectic).temperature
    :cold_temperature => shape.cold_temperature
    :floor => shape.floor
    :ceiling => shape.ceiling
  }
}

fn as_share(value: Int) -> Share { Share.of(value) else fail Fault.share_out_of_range }

fn as_bow(value: Int) -> Bow { Bow.of(value) else fail Fault.doubles_back }

fn as_temperature(value: Int) -> Temperature {
  Temperature.of(value) else fail Fault.temperature_out_of_range
}

// The diagram with one number changed, if that's legal.
pub fn changed(diagram: Diagram, setting: Setting, value: Wish) -> Diagram fails Fault {
  require setting.is_on(diagram.shape)

  spec proposal = Proposal { diagram, setting, value }

  claim never panics
  claim if succeeds { result.shape.has_compound() == diagram.shape.has_compound() }
  claim if succeeds { value_of(result.shape, setting) == value }

  // Nothing else moves, except the foot of a solvus whose limit is moved.
  claim if succeeds {
    every other: Setting {
      not other.is_on(diagram.shape)
        or value_of(result.shape, other) == value_of(diagram.shape, other)
        or other == setting
        or (setting is :limit(side) and other == :cold_limit(side))
    }
  }

  // The reason for a refusal is true, and a change that's allowed has nothing wrong with it.
  claim if fails Fault(fault) { proposal.has(fault) }
  claim if succeeds {
    every fault: Fault { not proposal.has(fault) }
  }

  claim if succeeds { proposal.is_met_by(result) }

  var shape = diagram.shape
  match setting {
    :melting_point(:compound) => shape.compound().peak.temperature = as_temperature(value)
    :melting_point(solid) => shape.flank(solid.slope().side).melts_at = as_temperature(value)
    :limit(side) => {
      edit flank = shape.flank(side)
      flank.limit = side.depth(as_share(value))

      // The foot of the solvus is pushed along, or it would hold the limit back from the edge.
      flank.cold_limit = min(flank.cold_limit, flank.limit)
    }
    :cold_limit(side) => shape.flank(side).cold_limit = side.depth(as_share(value))
    :liquidus_bow(slope) => shape.liquidus_bow(slope) = as_bow(value)
    :solidus_bow(side) => shape.flank(side).solidus_bow = as_bow(value)
    :solvus_bow(side) => shape.flank(side).solvus_bow = as_bow(value)
    :compound_share => shape.compound().peak.share = as_share(value)
    :eutectic_share(eutectic) => shape.eutectic(eutectic).share = as_share(value)
    :eutectic_temperature(eutectic) => shape.eutectic(eutectic).temperature = as_temperature(value)
    :cold_temperature => shape.cold_temperature = as_temperature(value)
    :floor => shape.floor = as_temperature(value)
    :ceiling => shape.ceiling = as_temperature(value)
  }

  Diagram(shape)
}

spec fn refusal(diagram: Diagram, setting: Setting, value: Wish) -> Fault? {
  _ = changed(diagram, setting, value) catch fault { return fault }
  none
}

// A move is never refused if there's a legal diagram that differs in just that number.
pub proof fn legal_moves_are_allowed(from: Diagram, to: Diagram, setting: Setting) {
  require from.shape.has_compound() == to.shape.has_compound(), setting.is_on(from.shape)
  require every other: Setting { other == setting or agree(from, to, other) }

  claim refusal(from, setting, value_of(to.shape, setting)) is none

  // The prover only tries the settings that are named.
  named: [Setting] = [
    :melting_point(:a), :melting_point(:b), :melting_point(:compound), :compound_share,
    :limit(:a), :limit(:b),
    :cold_limit(:a), :cold_limit(:b),
    :liquidus_bow(:a), :liquidus_bow(:b),
    :liquidus_bow(:left_of_peak), :liquidus_bow(:right_of_peak),
    :solidus_bow(:a), :solidus_bow(:b),
    :solvus_bow(:a), :solvus_bow(:b),
    :eutectic_share(:only), :eutectic_share(:left), :eutectic_share(:right),
    :eutectic_temperature(:only), :eutectic_temperature(:left), :eutectic_temperature(:right),
    :cold_temperature, :floor, :ceiling,
  ]
  prove every other in named { other == setting or agree(from, to, other) }
}

spec fn agree(from: Diagram, to: Diagram, setting: Setting) -> Bool {
  not setting.is_on(from.shape) or value_of(from.shape, setting) == value_of(to.shape, setting)
}

// Where a drag ended up, and the reason if that's short of where it was heading.
pub data Slide { diagram: Diagram, stopped_by: Fault? }

// Moves one number toward `wish`, as far as it can legally go.
pub fn slide(diagram: Diagram, setting: Setting, wish: Wish) -> Slide {
  require setting.is_on(diagram.shape)

  spec start = value_of(diagram.shape, setting)
  spec end = value_of(result.diagram.shape, setting)

  claim never panics

  // A legal move is never stopped, and any other is stopped with a reason.
  claim (result.stopped_by is none) == (refusal(diagram, setting, wish) is none)
  claim (result.stopped_by is none) == (end == wish)

  // It stops on the way there, and the reason is what forbids the very next step.
  claim min(start, wish) <= end <= max(start, wish)
  claim if end < wish { result.stopped_by == refusal(diagram, setting, end + 1) }
  claim if end > wish { result.stopped_by == refusal(diagram, setting, end - 1) }

  // No other number is disturbed, and the reason is true of that step and of the wish itself.
  claim Proposal { diagram, setting, value: end }.is_met_by(result.diagram)
  claim if result.stopped_by is some(fault) { is_blocked(diagram, setting, end, wish, fault) }

  arrived = changed(diagram, setting, wish) catch fault {
    return stop_short(diagram, setting, wish, fault)
  }

  Slide { diagram: arrived, stopped_by: none }
}

// Whether a reason is true of the first step from `end` toward `wish`, and of `wish`.
pub spec fn is_blocked(
  diagram: Diagram,
  setting: Setting,
  end: Int,
  wish: Int,
  fault: Fault,
) -> Bool {
  end != wish
    and Proposal { diagram, setting, value: if end < wish { end + 1 } else { end - 1 } }.has(fault)
    and Proposal { diagram, setting, value: wish }.has(fault)
}

// Halves the gap between a value that's allowed and one that's refused, until they're neighbors.
fn stop_short(diagram: Diagram, setting: Setting, wish: Wish, fault: Fault) -> Slide {
  proved require setting.is_on(diagram.shape)
  spec start = value_of(diagram.shape, setting)
  spec end = value_of(result.diagram.shape, setting)
  proved require refusal(diagram, setting, wish) == fault and wish != start

  claim start <= end < wish or wish < end <= start
  claim result.stopped_by is not none
  claim result.stopped_by == refusal(diagram, setting, if end < wish { end + 1 } else { end - 1 })
  claim Proposal { diagram, setting, value: end }.is_met_by(result.diagram)
  claim if result.stopped_by is some(found) { is_blocked(diagram, setting, end, wish, found) }

  var reached = diagram, allowed = value_of(diagram.shape, setting)
  var reason = fault, refused = wish
  while (refused - allowed).abs() > 1 {
    invariant allowed == value_of(reached.shape, setting)

    // Each try starts from the original, so a solvus is only pushed as far as the last one needs.
    invariant Proposal { diagram, setting, value: allowed }.is_met_by(reached)
    invariant refusal(diagram, setting, refused) == reason
    invariant start <= allowed < refused <= wish or wish <= refused < allowed <= start

    middle = (allowed + refused) / 2
    reached = changed(diagram, setting, middle) catch nearer {
      (refused, reason) = (middle, nearer)
      continue
    }

    allowed = middle
  }

  proof reasons.further_is_no_better(diagram, setting, reason, refused, wish)
  Slide { diagram: reached, stopped_by: reason }
}

// How far a number that's in the way of a typed temperature is moved beyond it.
const margin = 50 * degree

// Takes a typed value exactly or not at all. If a temperature needs the room, the axis grows and
// the cold limits move down.
pub fn typed(diagram: Diagram, setting: Setting, value: Wish) -> Diagram fails Fault {
  require setting.is_on(diagram.shape)

  spec proposal = Proposal { diagram, setting, value }

  claim never panics
  claim if succeeds { result.shape.has_compound() == diagram.shape.has_compound() }
  claim if succeeds { value_of(result.shape, setting) == value }
  claim if fails Fault(fault) { proposal.has(fault) }

  // The other corners and the bows stay where they are.
  claim if succeeds {
    every other: Setting {
      other is :floor | :ceiling | :cold_temperature
        or not other.is_on(diagram.shape)
        or value_of(result.shape, other) == proposal.number(other)
    }
  }

  // An end of the axis takes nothing with it.
  claim if succeeds and setting is :floor | :ceiling {
    result.shape
      == Shape { ..diagram.shape, floor: result.shape.floor, ceiling: result.shape.ceiling }
  }

  // An end of the axis only moves outward, and only if it's in the way.
  claim if succeeds and result.shape.ceiling != proposal.number(:ceiling) {
    setting is :melting_point(solid)
      and proposal.has(:above_ceiling(solid))
      and result.shape.ceiling > diagram.shape.ceiling
  }

  claim if succeeds and result.shape.floor != proposal.number(:floor) {
    setting is :eutectic_temperature(eutectic)
      and proposal.has(:below_floor(eutectic))
      and result.shape.floor < diagram.shape.floor
  }

  // The cold limits only make way for the eutectic, and go 50 °C below it if they can.
  claim if succeeds {
    result.shape.cold_temperature
      == if setting is :eutectic_temperature(eutectic)
          and proposal.has(:below_cold_limits(eutectic)) {
            max(value - 50 * degree, coldest)
          } else {
            proposal.number(:cold_temperature)
          }
  }

  // These only keep out a corner when they can't move any further.
  claim if fails :above_ceiling(_) { setting == :ceiling or value > hottest - degree }
  claim if fails :below_floor(_) { setting == :floor or value < coldest + degree }
  claim if fails :below_cold_limits(_) { setting == :cold_temperature }

  shape = diagram.shape
  roomy = match setting {
    :melting_point(_) if value > shape.ceiling - degree =>
      slide(diagram, :ceiling, as_temperature(value) + margin).diagram
    :eutectic_temperature(_) => {
      eutectic = as_temperature(value)
      lowered(lowered(diagram, :floor, eutectic), :cold_temperature, eutectic)
    }
    else => diagram
  }

  changed(roomy, setting, value)
}

// Moves a temperature that has to stay below the eutectic's, if it's in the way of a new one.
fn lowered(diagram: Diagram, setting: Setting, eutectic: Temperature) -> Diagram {
  if eutectic >= value_of(diagram.shape, setting) + degree { return diagram }
  slide(diagram, setting, eutectic - margin).diagram
}

// The diagram with the same corners and straight lines between them.
pub fn straightened(diagram: Diagram) -> Diagram {
  claim never panics
  claim result.shape.has_compound() == diagram.shape.has_compound()
  claim every setting: Setting {
    if setting.is_on(diagram.shape) {
      value_of(result.shape, setting)
        == if reasons.is_bow(setting) { 0 } else { value_of(diagram.shape, setting) }
    }
  }

  var shape = Shape { ..diagram.shape, a: unbent(diagram.shape.a), b: unbent(diagram.shape.b) }
  if edit shape.middle is :compound(compound) { (compound.left_bow, compound.right_bow) = (0, 0) }
  Diagram(shape) catch _ { panic("straight lines between legal corners can't cross") }
}

fn unbent(flank: Flank) -> Flank {
  Flank { ..flank, liquidus_bow: 0, solidus_bow: 0, solvus_bow: 0 }
}
