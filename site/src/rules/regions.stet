// The six regions of a diagram, and the phases that each one holds.
import ./curve { rounding_keeps_sides }
import ./diagram { Diagram, Shape, Side, boundaries_never_cross }
import ./units { Share, Temperature }

pub type Phase = liquid | solid(Side)

pub const all_phases: List<Phase> = [:liquid, :solid(:a), :solid(:b)]

// A slush is liquid with crystals of one solid in it.
pub type Region = liquid | slush(Side) | solid(Side) | two_solids

pub const all_regions: List<Region> = [
  :liquid, :slush(:a), :slush(:b), :solid(:a), :solid(:b), :two_solids,
]

pub fn Region.phases(self) -> List<Phase> {
  claim result.size == 1 or (result.size == 2 and result[0] != result[1])

  match self {
    :liquid => [:liquid]
    :slush(side) => [:liquid, :solid(side)]
    :solid(side) => [:solid(side)]
    :two_solids => [:solid(:a), :solid(:b)]
  }
}

// A point on a sloping boundary belongs to the region with one phase. A point on the eutectic line
// belongs to the region above, since that's how a cooling sample arrives there.
pub fn region_at(diagram: Diagram, composition: Share, temperature: Temperature) -> Region {
  require temperature >= diagram.shape.floor

  // The regions have no gaps between them, and never overlap.
  claim every region: Region {
    lies_in(diagram.shape, region, composition, temperature) == (region == result)
  }

  proof locate(diagram, :a, composition, temperature)
  proof locate(diagram, :b, composition, temperature)
  shape = diagram.shape
  side: Side = if composition < shape.eutectic_share { :a } else { :b }
  depth = side.depth(composition)
  if temperature < shape.eutectic_temperature {
    is_dissolved = depth <= shape.solvus(side).depth_down(temperature)
    return if is_dissolved { :solid(side) } else { :two_solids }
  }

  if temperature >= shape.flank(side).melts_at { return :liquid }
  if depth <= shape.solidus(side).depth_down(temperature) { return :solid(side) }
  if depth < shape.liquidus(side).depth_up(temperature) { :slush(side) } else { :liquid }
}

// Each region by its own boundaries, with no rounding, and no regard for the other regions.
spec fn lies_in(
  shape: Shape,
  region: Region,
  composition: Share,
  temperature: Temperature,
) -> Bool {
  is_hot = temperature >= shape.eutectic_temperature
  match region {
    :liquid => is_hot
      and not is_under_liquidus(shape, :a, composition, temperature)
      and not is_under_liquidus(shape, :b, composition, temperature)
    :slush(side) => is_hot
      and is_under_liquidus(shape, side, composition, temperature)
      and shape.solidus(side).overshoot(side.depth(composition), temperature) > 0
    :solid(side) => if is_hot {
      temperature < shape.flank(side).melts_at
        and shape.solidus(side).overshoot(side.depth(composition), temperature) <= 0
    } else {
      shape.solvus(side).overshoot(side.depth(composition), temperature) <= 0
    }
    :two_solids => not is_hot
      and shape.solvus(:a).overshoot(composition, temperature) > 0
      and shape.solvus(:b).overshoot(Side.b.depth(composition), temperature) > 0
  }
}

spec fn is_under_liquidus(
  shape: Shape,
  side: Side,
  composition: Share,
  temperature: Temperature,
) -> Bool {
  temperature < shape.flank(side).melts_at
    and shape.liquidus(side).overshoot(side.depth(composition), temperature) < 0
}

// Says where a point is against one side's exact curves, in terms of the rounded ones.
proof fn locate(diagram: Diagram, side: Side, composition: Share, temperature: Temperature) {
  spec shape = diagram.shape
  spec depth = side.depth(composition)
  spec eutectic = side.depth(shape.eutectic_share)

  claim if shape.eutectic_temperature <= temperature < shape.flank(side).melts_at {
    (solidus, liquidus) = (shape.solidus(side), shape.liquidus(side))
    (solidus.overshoot(depth, temperature) <= 0) == (depth <= solidus.depth_down(temperature))
      and (liquidus.overshoot(depth, temperature) < 0) == (depth < liquidus.depth_up(temperature))
      and solidus.depth_down(temperature) < liquidus.depth_up(temperature) <= eutectic
  }

  claim if shape.floor <= temperature < shape.eutectic_temperature {
    solvus = shape.solvus(side)
    (solvus.overshoot(depth, temperature) <= 0) == (depth <= solvus.depth_down(temperature))
      and solvus.depth_down(temperature) < eutectic
  }

  boundaries_never_cross(diagram, side, temperature)
  if shape.eutectic_temperature <= temperature < shape.flank(side).melts_at {
    rounding_keeps_sides(shape.solidus(side), depth, temperature)
    rounding_keeps_sides(shape.liquidus(side), depth, temperature)
  }

  if shape.floor <= temperature < shape.eutectic_temperature {
    rounding_keeps_sides(shape.solvus(side), depth, temperature)
  }
}
