// Cooling only goes one way. The searches for a sample's milestones rely on that.
import ./curve { never_doubles_back }
import ./diagram { Diagram, Slope }
import ./regions { Region, region_at }
import ./units { Share, Temperature }

// A cooling sample meets the regions in this order, though it may skip some.
pub spec fn stage(region: Region) -> Int {
  match region {
    :liquid => 0
    :slush(_) => 1
    :solid(_) => 2
    :two_solids(_) => 3
  }
}

pub proof fn regions_come_in_order(
  diagram: Diagram,
  overall: Share,
  warmer: Temperature,
  colder: Temperature,
) {
  require warmer >= colder >= diagram.shape.floor

  spec before = region_at(diagram, overall, warmer)
  spec after = region_at(diagram, overall, colder)

  claim before == after or stage(before) < stage(after)

  boundaries_move_one_way(diagram, diagram.shape.slope_at(overall), warmer, colder)
}

pub proof fn an_earlier_stage_is_warmer(
  diagram: Diagram,
  overall: Share,
  one: Temperature,
  other: Temperature,
) {
  require min(one, other) >= diagram.shape.floor

  claim if stage(region_at(diagram, overall, one)) < stage(region_at(diagram, overall, other)) {
    one > other
  }

  if other >= one { regions_come_in_order(diagram, overall, other, one) }
}

pub proof fn no_region_is_entered_twice(
  diagram: Diagram,
  overall: Share,
  warmer: Temperature,
  between: Temperature,
  colder: Temperature,
) {
  require warmer >= between >= colder >= diagram.shape.floor

  spec first = region_at(diagram, overall, warmer)

  claim if region_at(diagram, overall, colder) == first {
    region_at(diagram, overall, between) == first
  }

  regions_come_in_order(diagram, overall, warmer, between)
  regions_come_in_order(diagram, overall, between, colder)
}

// On the way down, a liquidus and a solidus leave their edge, and a solvus goes back toward it.
pub proof fn boundaries_move_one_way(
  diagram: Diagram,
  slope: Slope,
  warmer: Temperature,
  colder: Temperature,
) {
  require warmer >= colder >= diagram.shape.floor, slope.is_on(diagram.shape)

  spec shape = diagram.shape
  spec is_hot = shape.top(slope).temperature >= warmer and colder >= shape.foot(slope).temperature
  spec is_cold = shape.foot(slope).temperature >= warmer

  claim if is_hot {
    shape.liquidus(slope).depth_up(warmer) <= shape.liquidus(slope).depth_up(colder)
      and shape.solidus(slope).depth_down(warmer) <= shape.solidus(slope).depth_down(colder)
  }

  claim if is_cold {
    shape.solvus(slope).depth_down(warmer) >= shape.solvus(slope).depth_down(colder)
  }

  if is_hot {
    never_doubles_back(shape.liquidus(slope), warmer, colder)
    never_doubles_back(shape.solidus(slope), warmer, colder)
  }

  if is_cold and colder >= shape.cold_temperature {
    never_doubles_back(shape.solvus(slope), warmer, colder)
  }
}
