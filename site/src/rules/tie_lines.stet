// Where a tie line ends. Any two ends would balance the sample, so it's these claims that make the
// amounts the right ones.
import ./curve { Curve }
import ./diagram { Diagram, Slope, boundaries_never_cross }
import ./mixture { Mixture, settle }
import ./regions { Phase, region_at }
import ./units { Share, Temperature }

// A solid's end is on its solidus or its solvus, and a liquid's is on the liquidus.
pub proof fn ends_are_on_their_boundaries(
  diagram: Diagram,
  overall: Share,
  temperature: Temperature,
  slope: Slope,
) {
  require temperature >= diagram.shape.floor, slope.is_on(diagram.shape)

  spec shape = diagram.shape
  spec region = region_at(diagram, overall, temperature)
  spec sample = settle(diagram, overall, temperature)
  spec solid = slope.depth(sample.portion(:solid(slope.solid)).composition)
  spec liquid = slope.depth(sample.liquid.composition)

  claim if region == :slush(slope) { is_just_short_of(shape.solidus(slope), solid, temperature) }
  claim if region == :slush(slope) { is_just_past(shape.liquidus(slope), liquid, temperature) }
  claim if region == :two_solids(shape.eutectic_of(slope)) {
    is_just_short_of(shape.solvus(slope), solid, temperature)
  }

  ends_are_rounded_outward(diagram, overall, temperature, slope)
}

// Which of the rounded depths each end is.
proof fn ends_are_rounded_outward(
  diagram: Diagram,
  overall: Share,
  temperature: Temperature,
  slope: Slope,
) {
  require temperature >= diagram.shape.floor, slope.is_on(diagram.shape)

  spec shape = diagram.shape
  spec region = region_at(diagram, overall, temperature)
  spec sample = settle(diagram, overall, temperature)
  spec solid = slope.depth(sample.portion(:solid(slope.solid)).composition)

  claim if region == :slush(slope) {
    shape.foot(slope).temperature <= temperature < shape.top(slope).temperature
      and solid == shape.solidus(slope).depth_down(temperature)
      and slope.depth(sample.liquid.composition) == shape.liquidus(slope).depth_up(temperature)
  }

  claim if region == :two_solids(shape.eutectic_of(slope)) {
    temperature < shape.foot(slope).temperature
      and solid == shape.solvus(slope).depth_down(temperature)
  }
}

// The point is on the exact curve, or less than 0.01% nearer to the edge.
spec fn is_just_short_of(curve: Curve, depth: Share, temperature: Temperature) -> Bool {
  -curve.denominator() < curve.overshoot(depth, temperature) <= 0
}

// The point is on the exact curve, or less than 0.01% further from the edge.
spec fn is_just_past(curve: Curve, depth: Share, temperature: Temperature) -> Bool {
  0 <= curve.overshoot(depth, temperature) < curve.denominator()
}

// The same without naming a curve: a tie line spans its region, and doesn't overhang it.
pub proof fn a_tie_line_spans_its_region(
  diagram: Diagram,
  overall: Share,
  temperature: Temperature,
  point: Share,
) {
  require temperature >= diagram.shape.floor

  spec region = region_at(diagram, overall, temperature)
  spec sample = settle(diagram, overall, temperature)

  claim if region.phases() is [one, other] {
    ends = (sample.portion(one).composition, sample.portion(other).composition)
    (region_at(diagram, point, temperature) == region)
      == (min(ends.0, ends.1) < point < max(ends.0, ends.1))
  }

  slope = diagram.shape.slope_at(overall)
  facing = diagram.shape.facing(slope)
  ends_are_rounded_outward(diagram, overall, temperature, slope)
  ends_are_rounded_outward(diagram, overall, temperature, facing)
  boundaries_never_cross(diagram, slope, temperature)
  boundaries_never_cross(diagram, facing, temperature)
}

// A phase's share of the mass is the opposite arm's share of the tie line.
pub proof fn amounts_follow_the_lever_rule(
  diagram: Diagram,
  overall: Share,
  temperature: Temperature,
  phase: Phase,
  other: Phase,
) {
  require temperature >= diagram.shape.floor, phase != other

  spec sample = settle(diagram, overall, temperature)
  spec near = sample.portion(phase).composition
  spec far = sample.portion(other).composition

  claim if sample.has(phase) and sample.has(other) {
    near != far and sample.portion(phase).parts * (far - near) == sample.parts() * (far - overall)
  }

  // With no third phase, this is just the balance rearranged.
  if sample.has(phase) and sample.has(other) {
    prove not (sample.has(:liquid) and sample.left.parts > 0 and sample.right.parts > 0)
  }
}
