// The regions of a diagram, and the phases that each one holds.
import ./curve { rounding_keeps_sides }
import ./diagram { Diagram, Eutectic, Shape, Slope, Solid, boundaries_never_cross }
import ./units { Share, Temperature }

pub type Phase = liquid | solid(Solid)

// A slush is liquid with crystals of one solid in it. Two solids are found below a eutectic's line.
pub type Region = liquid | slush(Slope) | solid(Solid) | two_solids(Eutectic)

// The compound is left out, since it's only a line.
pub fn regions_of(shape: Shape) -> List<Region> {
  var found: List<Region> = [:liquid]
  found.append(shape.slopes().map(slope => Region.slush(slope)))
  found.append([:solid(:a), :solid(:b)])
  found + shape.eutectics().map(eutectic => Region.two_solids(eutectic))
}

pub fn Region.phases(self) -> List<Phase> {
  claim result.size == 1 or (result.size == 2 and result[0] != result[1])

  match self {
    :liquid => [:liquid]
    :slush(slope) => [:liquid, :solid(slope.solid)]
    :solid(solid) => [:solid(solid)]
    :two_solids(eutectic) => [:solid(eutectic.slope(:a).solid), :solid(eutectic.slope(:b).solid)]
  }
}

// A point on a sloping boundary belongs to the region with one phase. A point on the eutectic line
// belongs to the region above, since that's how a cooling sample arrives there.
pub fn region_at(diagram: Diagram, composition: Share, temperature: Temperature) -> Region {
  require temperature >= diagram.shape.floor

  // The regions have no gaps between them, and never overlap.
  claim every region: Region {
    lies_in(diagram.shape, region, composition, temperature) == (region == result)
  }

  proof locate(diagram, :a, composition, temperature)
  proof locate(diagram, :b, composition, temperature)
  if diagram.shape.has_compound() {
    proof locate(diagram, :left_of_peak, composition, temperature)
    proof locate(diagram, :right_of_peak, composition, temperature)
  }

  shape = diagram.shape
  slope = shape.slope_at(composition)
  depth = slope.depth(composition)
  if temperature < shape.foot(slope).temperature {
    is_dissolved = depth <= shape.solvus(slope).depth_down(temperature)
    return if is_dissolved { :solid(slope.solid) } else { :two_solids(shape.eutectic_of(slope)) }
  }

  if temperature >= shape.top(slope).temperature { return :liquid }
  if depth <= shape.solidus(slope).depth_down(temperature) { return :solid(slope.solid) }
  if depth < shape.liquidus(slope).depth_up(temperature) { :slush(slope) } else { :liquid }
}

// Each region by its own boundaries, with no rounding, and no regard for the other regions.
spec fn lies_in(
  shape: Shape,
  region: Region,
  composition: Share,
  temperature: Temperature,
) -> Bool {
  match region {
    :liquid => not is_under_liquidus(shape, :a, composition, temperature)
      and not is_under_liquidus(shape, :left_of_peak, composition, temperature)
      and not is_under_liquidus(shape, :right_of_peak, composition, temperature)
      and not is_under_liquidus(shape, :b, composition, temperature)
    :slush(slope) => is_under_liquidus(shape, slope, composition, temperature)
      and temperature >= shape.foot(slope).temperature
      and shape.solidus(slope).overshoot(slope.depth(composition), temperature) > 0
    :solid(:a) => is_dissolved_in(shape, :a, composition, temperature)
    :solid(:b) => is_dissolved_in(shape, :b, composition, temperature)
    :solid(:compound) => shape.middle is :compound(compound)
      and composition == compound.peak.share
      and temperature < compound.peak.temperature
    :two_solids(eutectic) => eutectic.is_on(shape)
      and temperature < shape.eutectic(eutectic).temperature
      and is_past_solvus(shape, eutectic.slope(:a), composition, temperature)
      and is_past_solvus(shape, eutectic.slope(:b), composition, temperature)
  }
}

spec fn is_under_liquidus(
  shape: Shape,
  slope: Slope,
  composition: Share,
  temperature: Temperature,
) -> Bool {
  if not slope.is_on(shape) { return false }
  (top, foot, depth) = (shape.top(slope), shape.foot(slope), slope.depth(composition))
  slope.depth(top.share) <= depth <= slope.depth(foot.share)
    and temperature < top.temperature
    and (temperature < foot.temperature or shape.liquidus(slope).overshoot(depth, temperature) < 0)
}

spec fn is_past_solvus(
  shape: Shape,
  slope: Slope,
  composition: Share,
  temperature: Temperature,
) -> Bool {
  shape.solvus(slope).overshoot(slope.depth(composition), temperature) > 0
}

spec fn is_dissolved_in(
  shape: Shape,
  slope: Slope,
  composition: Share,
  temperature: Temperature,
) -> Bool {
  if temperature >= shape.foot(slope).temperature {
    temperature < shape.top(slope).temperature
      and shape.solidus(slope).overshoot(slope.depth(composition), temperature) <= 0
  } else {
    not is_past_solvus(shape, slope, composition, temperature)
  }
}

// The rounded points of a slope's boundaries are in the regions that have one phase.
pub proof fn boundaries_have_one_phase(diagram: Diagram, slope: Slope, temperature: Temperature) {
  require temperature >= diagram.shape.floor, slope.is_on(diagram.shape)

  spec shape = diagram.shape

  claim if shape.foot(slope).temperature <= temperature < shape.top(slope).temperature {
    solid = slope.depth(shape.solidus(slope).depth_down(temperature))
    liquid = slope.depth(shape.liquidus(slope).depth_up(temperature))
    region_at(diagram, solid, temperature) == :solid(slope.solid)
      and region_at(diagram, liquid, temperature) == :liquid
  }

  claim if temperature < shape.foot(slope).temperature {
    solid = slope.depth(shape.solvus(slope).depth_down(temperature))
    region_at(diagram, solid, temperature) == :solid(slope.solid)
  }

  boundaries_never_cross(diagram, slope, temperature)
}

// Says where a point is against one slope's exact curves, in terms of the rounded ones.
proof fn locate(diagram: Diagram, slope: Slope, composition: Share, temperature: Temperature) {
  require slope.is_on(diagram.shape)

  spec shape = diagram.shape
  spec start = slope.depth(shape.top(slope).share)
  spec depth = slope.depth(composition)
  spec eutectic = slope.depth(shape.foot(slope).share)
  spec is_freezing = shape.foot(slope).temperature <= temperature < shape.top(slope).temperature
  spec is_frozen = temperature < shape.foot(slope).temperature

  claim if is_freezing {
    (solidus, liquidus) = (shape.solidus(slope), shape.liquidus(slope))
    (solidus.overshoot(depth, temperature) <= 0) == (depth <= solidus.depth_down(temperature))
      and (liquidus.overshoot(depth, temperature) < 0) == (depth < liquidus.depth_up(temperature))
      and start <= solidus.depth_down(temperature) < liquidus.depth_up(temperature) <= eutectic
  }

  claim if is_frozen {
    solvus = shape.solvus(slope)
    (solvus.overshoot(depth, temperature) <= 0) == (depth <= solvus.depth_down(temperature))
      and start <= solvus.depth_down(temperature) < eutectic
  }

  boundaries_never_cross(diagram, slope, temperature)
  if is_freezing {
    rounding_keeps_sides(shape.solidus(slope), depth, temperature)
    rounding_keeps_sides(shape.liquidus(slope), depth, temperature)
  }

  if is_frozen {
    rounding_keeps_sides(shape.solvus(slope), depth, temperature)
  }
}
