// The axis only says how much of a diagram is seen.
import ./cooling { Instant, Sample }
import ./diagram { Diagram }
import ./editing { Setting, Wish, typed }

// Moving either end of it changes nothing at any point that's on it both before and after.
pub proof fn the_axis_changes_no_amounts(
  sample: Sample,
  end: Setting,
  value: Wish,
  instant: Instant,
) {
  require end is :floor | :ceiling, instant.temperature >= sample.diagram.shape.floor

  claim if retyped(sample.diagram, end, value) is some(diagram)
      and instant.temperature >= diagram.shape.floor {
    after = Sample { ..sample, diagram }
    after.region(instant.temperature) == sample.region(instant.temperature)
      and after.mixture(instant) == sample.mixture(instant)
  }
}

spec fn retyped(diagram: Diagram, setting: Setting, value: Wish) -> Diagram? {
  typed(diagram, setting, value) catch _ { return none }
}
