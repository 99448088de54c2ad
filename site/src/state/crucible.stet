// The sample that's being cooled, and how far it has got.
import ../rules/cooling { Instant, Sample, showcase }
import ../rules/ledger { weigh }
import ../rules/story
import ../rules/timing
import ../rules/units { Mass, Share, hundred_grams, whole }
import ./bench

// How long a whole run takes to play.
const run_ms = 14_000.0

pub var is_cooling = false
var runs = 0
pub var overall: Share = showcase(bench.diagram).0.overall
var placed = showcase(bench.diagram).1
pub var mass: Mass = hundred_grams

// How many times the sample has been put somewhere, other than by cooling.
pub var placings = 0

pub live sample = Sample { diagram: bench.diagram, overall: @overall }

// The axis may have shrunk since the sample was placed.
pub live instant = Instant {
  ..@placed,
  temperature: @placed.temperature.clamp(bench.shape.floor, bench.shape.ceiling),
}

pub live milestones = @sample.milestones()
pub live chapters = story.chapters(bench.system, @overall)
pub live mixture = @sample.mixture(@instant)
pub live time = timing.time_of(@sample, @instant)
pub live is_cold = @instant.temperature == bench.shape.floor
pub live is_pausing = @sample.pause() == @instant.temperature

// The phases, with their masses as percentages of the sample, and in grams of it.
pub live in_percent = weigh(@mixture, hundred_grams)
pub live in_grams = weigh(@mixture, @mass)

pub fn set_mass(chosen: Mass) { @mass = chosen }

// A place that's off the diagram is taken as the nearest one on it.
pub fn place(composition: Int, temperature: Int) {
  on_axis = temperature.clamp(bench.shape.floor, bench.shape.ceiling)
  show(composition.clamp(0, whole), Instant { temperature: on_axis })
}

pub fn show(composition: Share, at: Instant) {
  @is_cooling = false
  @overall = composition
  @placed = at
  @placings += 1
}

pub data Standing { overall: Share, at: Instant, is_cooling: Bool }

pub fn standing() -> Standing {
  Standing { overall: @overall, at: @placed, is_cooling: @is_cooling }
}

pub fn go_back_to(earlier: Standing) {
  show(earlier.overall, earlier.at)
  @is_cooling = earlier.is_cooling
}

// For a diagram that has just been opened, where the old sample would mean nothing.
pub fn refill() {
  (fresh, at) = showcase(bench.diagram)
  show(fresh.overall, at)
}

// Goes to the last instant that the sample has reached by a time from 0 to 1. This suits the curve,
// where pointing at one place always has to give the same instant.
pub fn go_to_time(wanted: F64) { show(@overall, timing.instant_at(@sample, wanted)) }

// The same, but a move forward goes at least one instant. The slider needs that, since it's put
// back to the sample's time after each step, and a nearly pure sample can take longer than a step
// over a tenth of a degree.
pub fn step_to_time(wanted: F64) {
  found = timing.instant_at(@sample, wanted)
  is_stuck = wanted > @time and timing.time_of(@sample, found) <= @time
  show(@overall, if is_stuck { timing.after(@sample, @instant) } else { found })
}

pub fn cool_from_top() {
  @placed = @sample.start()
  @is_cooling = true
  @runs += 1
}

pub fn toggle_cooling() {
  if @is_cold { return cool_from_top() }
  @is_cooling = not @is_cooling
}

task cool {
  run while @is_cooling
  restart on @runs

  var elapsed = @time, last_frame = await Window.next_frame()
  while elapsed < 1.0 {
    now = await Window.next_frame()

    // A hidden tab gets no frames, so a long gap counts as a short one.
    elapsed += min(now - last_frame, 100.0) / run_ms
    last_frame = now
    @placed = timing.instant_at(@sample, elapsed)
  }

  @is_cooling = false
}
