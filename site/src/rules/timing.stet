// The schematic cooling curve. Heat is drawn off at a steady rate, so the time is the heat lost:
// some for each degree, and some for each gram that freezes. A whole run takes a time of 1.
import ./cooling { Instant, Sample, last_where }
import ./mixture { finished }

// How much of a run's heat comes from freezing. It's the same for every sample, and is only chosen
// to make the bends easy to see.
const latent_heat = 0.45

pub fn time_of(sample: Sample, instant: Instant) -> F64 {
  shape = sample.diagram.shape
  cooled = F64(shape.ceiling - instant.temperature) / F64(shape.ceiling - shape.floor)
  frozen = 1.0 - sample.mixture(instant).fraction(:liquid)
  cooled * (1.0 - latent_heat) + frozen * latent_heat
}

// The last instant that the sample has reached by `time`.
pub fn instant_at(sample: Sample, time: F64) -> Instant {
  shape = sample.diagram.shape
  temperature = last_where(shape.ceiling, shape.floor, t => {
    time_of(sample, Instant { temperature: t }) <= time
  })

  if sample.pause() != temperature { return Instant { temperature } }
  remaining = last_where(finished, 0, left => {
    time_of(sample, Instant { temperature, progress: finished - left }) <= time
  })

  Instant { temperature, progress: finished - remaining }
}

// The instant that comes next, unless the run is over.
pub fn after(sample: Sample, instant: Instant) -> Instant {
  if sample.pause() == instant.temperature and instant.progress < finished {
    return Instant { ..instant, progress: instant.progress + 1 }
  }

  Instant { temperature: max(instant.temperature - 1, sample.diagram.shape.floor) }
}

// How many straight pieces stand for the curve between one milestone and the next.
const pieces = 24

// The instants to join up for the cooling curve, which include each bend and both ends of a pause.
pub fn outline(sample: Sample) -> List<Instant> {
  var instants: List<Instant> = [sample.start()]
  var from = sample.start().temperature
  for to in sample.milestones().map(milestone => milestone.temperature)
      + [sample.end().temperature] {
    if to == from { continue }
    for piece in 1..=pieces {
      temperature = from - ((from - to) * piece).ceil_div(pieces)
      instants.push(Instant { temperature })
    }

    if sample.pause() == to {
      instants.push(Instant { temperature: to, progress: finished })
    }

    from = to
  }

  instants
}
