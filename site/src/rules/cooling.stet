// What happens to one mixture as it cools from the top of a diagram to the bottom.
import ./diagram { Diagram, Shape, Side }
import ./mixture { Mixture, Progress, finished, mixture_at, pause_of }
import ./regions { Region, region_at }
import ./units { Share, Temperature, degree, percent, snap, whole }

pub data Sample { diagram: Diagram, overall: Share }

// A point in the cooling. `progress` only matters at the temperature where the sample pauses.
pub data Instant { temperature: Temperature, progress: Progress = 0 }

pub fn Sample.mixture(self, instant: Instant) -> Mixture {
  require instant.temperature >= @diagram.shape.floor

  claim never panics

  mixture_at(@diagram, @overall, instant.temperature, instant.progress)
}

pub fn Sample.region(self, temperature: Temperature) -> Region {
  region_at(@diagram, @overall, temperature)
}

pub fn Sample.pause(self) -> Temperature? { pause_of(@diagram.shape, @overall) }

pub fn Sample.start(self) -> Instant { Instant { temperature: @diagram.shape.ceiling } }

pub fn Sample.end(self) -> Instant { Instant { temperature: @diagram.shape.floor } }

// The side of the eutectic that the sample is on, whose solid is the first to freeze.
pub fn Sample.side(self) -> Side {
  if @overall < @diagram.shape.eutectic_share { :a } else { :b }
}

pub fn Sample.is_pure(self) -> Bool { @overall == 0 or @overall == whole }

pub fn Sample.reaches_eutectic(self) -> Bool { @pause() is not none and not @is_pure() }

// `precipitates` is when the second solid starts to come out of the first.
pub type Change = starts_freezing | ends_freezing | pure_freezes | eutectic_freezes | precipitates

pub data Milestone { key change: Change, temperature: Temperature }

// The changes that the sample goes through, in order. A boundary that falls between two tenths of a
// degree is given as the one at which the sample has a single phase.
pub fn Sample.milestones(self) -> List<Milestone> {
  first_crystals = @coldest_where(region => region == :liquid)
  if @is_pure() {
    return [Milestone { change: :pure_freezes, temperature: first_crystals }]
  }

  var found = List<Milestone>()
  if @overall != @diagram.shape.eutectic_share {
    found.push(Milestone { change: :starts_freezing, temperature: first_crystals })
  }

  if @pause() is some(temperature) {
    found.push(Milestone { change: :eutectic_freezes, temperature })
    return found
  }

  last_liquid = @coldest_where(region => region.phases().has(:liquid))
  found.push(Milestone { change: :ends_freezing, temperature: last_liquid - 1 })
  if @region(@diagram.shape.floor) == :two_solids {
    saturated = @coldest_where(region => region != :two_solids)
    found.push(Milestone { change: :precipitates, temperature: saturated })
  }

  found
}

fn Sample.coldest_where(self, holds: fn(Region) -> Bool) -> Temperature {
  last_where(@diagram.shape.ceiling, @diagram.shape.floor, t => holds(@region(t)))
}

// Counting down from `high` to `low`, the last number that `holds` is true of. It has to be true of
// `high`, and to stay false once it has turned false.
pub fn last_where(high: Int, low: Int, holds: fn(Int) -> Bool) -> Int {
  var inside = high, outside = low - 1
  while inside - outside > 1 {
    middle = (inside + outside) / 2
    if holds(middle) { inside = middle } else { outside = middle }
  }

  inside
}

// The side on which more mixtures pass through a slush on their way to the eutectic.
pub fn wider_side(shape: Shape) -> Side {
  if 2 * shape.eutectic_share >= shape.a.limit + (whole - shape.b.limit) { :a } else { :b }
}

// A sample that shows a diagram off, with both a bend and a pause, and an instant between the two.
pub fn showcase(diagram: Diagram) -> (Sample, Instant) {
  shape = diagram.shape
  side = wider_side(shape)
  overall = snap((3 * side.depth(shape.flank(side).limit) + shape.eutectic_share) / 4, percent)
  sample = Sample { diagram, overall }
  slushy = (2 * sample.milestones()[0].temperature + shape.eutectic_temperature) / 3
  (sample, Instant { temperature: max(snap(slushy, degree), shape.eutectic_temperature) })
}
