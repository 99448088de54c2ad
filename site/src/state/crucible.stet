// The sample that's being cooled, and how far it has got.
import ../rules/cooling { Instant, Sample, showcase }
import ../rules/ledger { weigh }
import ../rules/units { Share, whole }
import ./bench

pub var overall: Share = showcase(bench.diagram).0.overall
var placed = showcase(bench.diagram).1

pub live sample = Sample { diagram: bench.diagram, overall: @overall }

// The axis may have shrunk since the sample was placed.
pub live instant = Instant {
  ..@placed,
  temperature: @placed.temperature.clamp(bench.shape.floor, bench.shape.ceiling),
}

pub live mixture = @sample.mixture(@instant)
pub live entries = weigh(@mixture)
pub live is_pausing = @sample.pause() == @instant.temperature

// A place that's off the diagram is taken as the nearest one on it.
pub fn place(composition: Int, temperature: Int) {
  on_axis = temperature.clamp(bench.shape.floor, bench.shape.ceiling)
  show(composition.clamp(0, whole), Instant { temperature: on_axis })
}

pub fn show(composition: Share, at: Instant) {
  @overall = composition
  @placed = at
}

// For a diagram that has just been opened, where the old sample would mean nothing.
pub fn refill() {
  (fresh, at) = showcase(bench.diagram)
  show(fresh.overall, at)
}
