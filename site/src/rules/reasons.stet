// What each reason for a refusal says about the numbers on the diagram. This is written apart from
// the tests in diagram.stet, so that a slip in either one shows.
import ./curve { max_bow }
import ./diagram { Diagram, Fault, Side, Slope }
import ./editing { Setting, value_of }
import ./units { coldest, degree, hottest, percent, whole }

// A diagram as it would be if one of its numbers had another value, legal or not.
pub spec data Proposal { diagram: Diagram, setting: Setting, value: Int }

// Only a limit takes another number with it, by pushing the foot of its solvus toward the edge.
pub spec fn Proposal.number(self, other: Setting) -> Int {
  if other == @setting { return @value }
  now = value_of(@diagram.shape, other)
  if @setting == :limit(:a) and other == :cold_limit(:a) { return min(now, @value) }
  if @setting == :limit(:b) and other == :cold_limit(:b) { return max(now, @value) }
  now
}

// How far one of its compositions is from a side's edge.
spec fn Proposal.depth(self, side: Side, share: Setting) -> Int {
  if side == :a { @number(share) } else { whole - @number(share) }
}

// The composition of the eutectic that a slope runs down to, and its temperature.
spec fn Proposal.foot(self, slope: Slope) -> (Setting, Setting) {
  eutectic = @diagram.shape.eutectic_of(slope)
  (:eutectic_share(eutectic), :eutectic_temperature(eutectic))
}

// The composition of a slope's solid on its eutectic line.
spec fn limit_of(slope: Slope) -> Setting {
  if slope.solid == :compound { :compound_share } else { :limit(slope.side) }
}

// Whether a reason is true of it. None is true of a point that the diagram doesn't have.
pub spec fn Proposal.has(self, fault: Fault) -> Bool {
  match fault {
    :melts_below_eutectic(slope) => slope.is_on(@diagram.shape)
      and @number(:melting_point(slope.solid)) - @number(@foot(slope).1) < degree
    :limit_meets_eutectic(slope) => slope.is_on(@diagram.shape)
      and @depth(slope.side, @foot(slope).0) - @depth(slope.side, limit_of(slope)) < percent

    // curve.stet proves that a solidus which starts out flatter than its liquidus does cross it.
    :solidus_crosses_liquidus(side) => @depth(side, :limit(side))
        * (100 + @number(:solidus_bow(side)))
      >= @depth(side, @foot(side.slope()).0) * (100 + @number(:liquidus_bow(side.slope())))
    :dissolves_more_when_cold(side) => @depth(side, :cold_limit(side)) > @depth(side, :limit(side))
    :above_ceiling(solid) =>
      solid.is_on(@diagram.shape) and @number(:ceiling) - @number(:melting_point(solid)) < degree
    :below_floor(eutectic) => eutectic.is_on(@diagram.shape)
      and @number(:eutectic_temperature(eutectic)) - @number(:floor) < degree
    :below_cold_limits(eutectic) => eutectic.is_on(@diagram.shape)
      and @number(:eutectic_temperature(eutectic)) - @number(:cold_temperature) < degree
    :doubles_back => is_bow(@setting) and @value.abs() > max_bow
    :share_out_of_range => is_share(@setting) and not (0 <= @value <= whole)
    :temperature_out_of_range =>
      not is_bow(@setting) and not is_share(@setting) and not (coldest <= @value <= hottest)
  }
}

pub spec fn is_bow(setting: Setting) -> Bool {
  setting is :liquidus_bow(_) | :solidus_bow(_) | :solvus_bow(_)
}

spec fn is_share(setting: Setting) -> Bool {
  setting is :compound_share | :eutectic_share(_) | :limit(_) | :cold_limit(_)
}

// Whether a diagram has just the proposed numbers.
pub spec fn Proposal.is_met_by(self, diagram: Diagram) -> Bool {
  diagram.shape.has_compound() == @diagram.shape.has_compound() and every other: Setting {
    not other.is_on(diagram.shape) or value_of(diagram.shape, other) == @number(other)
  }
}

// A reason that's true of one value is true of any that's further from where the number is now.
pub proof fn further_is_no_better(
  diagram: Diagram,
  setting: Setting,
  fault: Fault,
  nearer: Int,
  further: Int,
) {
  require setting.is_on(diagram.shape)

  spec start = value_of(diagram.shape, setting)
  spec is_further = start <= nearer <= further or further <= nearer <= start

  claim if is_further and Proposal { diagram, setting, value: nearer }.has(fault) {
    Proposal { diagram, setting, value: further }.has(fault)
  }

  // Only this reason multiplies two numbers together.
  if fault is :solidus_crosses_liquidus(side) {
    flank = diagram.shape.flank(side)
    (from, near, far) = if side == :a {
      (start, nearer, further)
    } else {
      (whole - start, whole - nearer, whole - further)
    }

    keeps_order(from, near, far, 100 + flank.solidus_bow)
    keeps_order(from, near, far, 100 + flank.liquidus_bow)
  }
}

proof fn keeps_order(x: Int, y: Int, z: Int, factor: Int) {
  require factor > 0

  claim if x <= y <= z { x * factor <= y * factor <= z * factor }
  claim if x >= y >= z { x * factor >= y * factor >= z * factor }
}

// What's wrong with a composition doesn't depend on any temperature.
pub proof fn heat_frees_no_composition(
  before: Diagram,
  after: Diagram,
  across: Setting,
  up: Setting,
  fault: Fault,
) {
  require across.is_on(before.shape) and up.is_on(before.shape) and up.is_on(after.shape)
  require is_share(across), not is_share(up) and not is_bow(up)
  require Proposal { diagram: before, setting: up, value: value_of(after.shape, up) }.is_met_by(
    after
  )

  claim every value: Int {
    Proposal { diagram: before, setting: across, value }.has(fault)
      == Proposal { diagram: after, setting: across, value }.has(fault)
  }
}
