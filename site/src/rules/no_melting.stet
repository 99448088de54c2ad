// Nothing melts while a sample cools, even though the ends of its tie lines are rounded.
import ./cooling { Instant, Sample }
import ./diagram { Diagram }
import ./mixture { Mixture, Progress, finished, mixture_at, pause_of, settle }
import ./one_way { boundaries_move_one_way, regions_come_in_order }
import ./pause
import ./regions { region_at }
import ./units { Share, Temperature }

// The second mixture's share of liquid is no more than the first's.
spec fn has_not_melted(first: Mixture, second: Mixture) -> Bool {
  second.liquid.parts * first.parts() <= first.liquid.parts * second.parts()
}

// This covers any two instants, whether they're in a pause, either side of it or away from it.
pub proof fn liquid_never_grows(sample: Sample, first: Instant, second: Instant) {
  require first.temperature >= second.temperature >= sample.diagram.shape.floor
  require first.temperature > second.temperature or first.progress <= second.progress

  claim has_not_melted(sample.mixture(first), sample.mixture(second))

  (diagram, overall) = (sample.diagram, sample.overall)
  if sample.pause() != first.temperature {
    from_rest_to_rest(diagram, overall, first.temperature, second.temperature)
    into_a_pause(diagram, overall, second.temperature, second.progress)
  } else if first.temperature == second.temperature {
    through_a_pause(diagram, overall, first.temperature, first.progress, second.progress)
  } else {
    prove not sample.mixture(second).has(:liquid)
  }
}

proof fn from_rest_to_rest(
  diagram: Diagram,
  overall: Share,
  warmer: Temperature,
  colder: Temperature,
) {
  require warmer >= colder >= diagram.shape.floor

  spec before = settle(diagram, overall, warmer)
  spec after = settle(diagram, overall, colder)

  claim has_not_melted(before, after)

  regions_come_in_order(diagram, overall, warmer, colder)
  if region_at(diagram, overall, warmer) is :slush(slope)
      and region_at(diagram, overall, colder) == :slush(slope) {
    // The solid's end comes nearer to the sample, and the liquid's goes further off.
    boundaries_move_one_way(diagram, slope, warmer, colder)
    prove after.liquid.parts <= before.liquid.parts
    prove after.left.parts + after.right.parts >= before.left.parts + before.right.parts
  } else {
    prove before.liquid.parts == before.parts() or after.liquid.parts == 0
  }
}

proof fn into_a_pause(
  diagram: Diagram,
  overall: Share,
  temperature: Temperature,
  progress: Progress,
) {
  require temperature >= diagram.shape.floor

  spec arriving = settle(diagram, overall, temperature)
  spec now = mixture_at(diagram, overall, temperature, progress)

  claim has_not_melted(arriving, now)
}

proof fn through_a_pause(
  diagram: Diagram,
  overall: Share,
  temperature: Temperature,
  earlier: Progress,
  later: Progress,
) {
  require pause_of(diagram.shape, overall) == temperature, earlier <= later

  spec before = mixture_at(diagram, overall, temperature, earlier)
  spec after = mixture_at(diagram, overall, temperature, later)

  claim has_not_melted(before, after)

  pause.solids_only_grow(diagram, overall, temperature, earlier, later)
}
