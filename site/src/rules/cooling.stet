// What happens to one mixture as it cools from the top of a diagram to the bottom.
import ./diagram { Diagram, Eutectic, Shape, Slope, Spot }
import ./mixture { Mixture, Progress, finished, mixture_at, pause_of }
import ./one_way { an_earlier_stage_is_warmer, regions_come_in_order }
import ./regions { Phase, Region, region_at }
import ./units { Share, Temperature, degree, percent, snap }

pub data Sample { diagram: Diagram, overall: Share }

// A point in the cooling. `progress` only matters at the temperature where the sample pauses.
pub data Instant { temperature: Temperature, progress: Progress = 0 }

pub fn Sample.mixture(self, instant: Instant) -> Mixture {
  require instant.temperature >= @diagram.shape.floor

  claim never panics

  mixture_at(@diagram, @overall, instant.temperature, instant.progress)
}

pub fn Sample.region(self, temperature: Temperature) -> Region {
  require temperature >= @diagram.shape.floor

  claim never panics

  region_at(@diagram, @overall, temperature)
}

pub fn Sample.pause(self) -> Temperature? { pause_of(@diagram.shape, @overall) }

pub fn Sample.start(self) -> Instant { Instant { temperature: @diagram.shape.ceiling } }

pub fn Sample.end(self) -> Instant { Instant { temperature: @diagram.shape.floor } }

pub fn Sample.slope(self) -> Slope { @diagram.shape.slope_at(@overall) }

// The eutectic that its liquid heads for, and where that is.
pub fn Sample.eutectic(self) -> Eutectic { @diagram.shape.eutectic_of(@slope()) }

pub fn Sample.foot(self) -> Spot { @diagram.shape.foot(@slope()) }

pub fn Sample.first_solid(self) -> Phase { :solid(@slope().solid) }

pub fn Sample.second_solid(self) -> Phase { :solid(@diagram.shape.facing(@slope()).solid) }

pub fn Sample.is_pure(self) -> Bool { @overall == @diagram.shape.top(@slope()).share }

pub fn Sample.reaches_eutectic(self) -> Bool { @pause() is not none and not @is_pure() }

// In the order that they happen. `precipitates` is when the second solid starts to come out of the
// first.
pub type Change = starts_freezing | ends_freezing | pure_freezes | eutectic_freezes | precipitates

pub data Milestone { key change: Change, temperature: Temperature }

// The changes that the sample goes through, in order. A boundary that falls between two tenths of a
// degree is given as the one at which the sample has a single phase.
pub fn Sample.milestones(self) -> List<Milestone> {
  claim never panics
  claim every change: Change {
    result.any(found => found.change == change) == @undergoes(change)
  }

  claim every found in result { @is_right_at(found) }

  // They're listed once each, as they happen.
  claim every i in 1..result.size {
    result[i - 1].temperature >= result[i].temperature
      and Int(result[i - 1].change) < Int(result[i].change)
  }

  proof outline_of_a_run(self)
  first_crystals = @coldest_where(region => region == :liquid)
  prove @is_right_at(Milestone { change: :starts_freezing, temperature: first_crystals })
  if @is_pure() {
    return [Milestone { change: :pure_freezes, temperature: first_crystals }]
  }

  var found = List<Milestone>()
  if @overall != @foot().share {
    found.push(Milestone { change: :starts_freezing, temperature: first_crystals })
  }

  if @pause() is some(temperature) {
    found.push(Milestone { change: :eutectic_freezes, temperature })
    return found
  }

  last_liquid = @coldest_where(region => region.phases().has(:liquid))
  prove @is_right_at(Milestone { change: :ends_freezing, temperature: last_liquid - 1 })
  proof an_earlier_stage_is_warmer(@diagram, @overall, last_liquid, first_crystals - 1)
  proof an_earlier_stage_is_warmer(@diagram, @overall, first_crystals, last_liquid - 1)
  found.push(Milestone { change: :ends_freezing, temperature: last_liquid - 1 })
  if @region(@diagram.shape.floor) is :two_solids(_) {
    saturated = @coldest_where(region => region is not :two_solids(_))
    prove @is_right_at(Milestone { change: :precipitates, temperature: saturated })
    proof an_earlier_stage_is_warmer(@diagram, @overall, last_liquid - 1, saturated - 1)
    found.push(Milestone { change: :precipitates, temperature: saturated })
  }

  found
}

// Where a sample is at the top of the axis, on reaching the eutectic line, and below that.
proof fn outline_of_a_run(sample: Sample) {
  spec shape = sample.diagram.shape
  spec arriving = sample.region(sample.foot().temperature)

  claim sample.region(shape.ceiling) == :liquid
  claim sample.region(shape.floor) is :solid(_) | :two_solids(_)
  claim (arriving == :liquid) == (sample.overall == sample.foot().share)
  claim (arriving is :liquid | :slush(_)) == sample.reaches_eutectic()
  claim arriving is not :two_solids(_)
  claim if sample.reaches_eutectic() {
    sample.region(sample.foot().temperature - 1) is :two_solids(_)
  }
}

// Which changes a sample goes through, going by the regions that it passes.
spec fn Sample.undergoes(self, change: Change) -> Bool {
  arriving = @region(@foot().temperature)
  match change {
    :pure_freezes => @is_pure()
    :starts_freezing => not @is_pure() and arriving != :liquid
    :eutectic_freezes => arriving.phases().has(:liquid)
    :ends_freezing => not @is_pure() and arriving is :solid(_)
    :precipitates => arriving is :solid(_) and @region(@diagram.shape.floor) is :two_solids(_)
  }
}

// Whether a change has happened by the time that the sample arrives at a temperature.
spec fn Sample.is_past(self, change: Change, temperature: Temperature) -> Bool {
  phases = @region(temperature).phases()
  match change {
    :starts_freezing => phases != [:liquid]
    :ends_freezing | :pure_freezes | :eutectic_freezes => not phases.has(:liquid)
    :precipitates => phases.has(@first_solid()) and phases.has(@second_solid())
  }
}

// The coldest temperature that the sample arrives at with this change still to come.
spec fn Milestone.last_before(self) -> Int {
  if @change == :ends_freezing { @temperature + 1 } else { @temperature }
}

spec fn Sample.is_right_at(self, milestone: Milestone) -> Bool {
  before = milestone.last_before()
  @diagram.shape.floor < before <= @diagram.shape.ceiling
    and not @is_past(milestone.change, before)
    and @is_past(milestone.change, before - 1)
}

// Halving only looks at a few temperatures, but what it finds is true of them all.
pub proof fn each_change_happens_once(sample: Sample, temperature: Temperature) {
  require temperature >= sample.diagram.shape.floor

  claim every found in sample.milestones() {
    sample.is_past(found.change, temperature) == (temperature < found.last_before())
  } by {
    one_change_happens_once(sample, found, temperature)
  }
}

proof fn one_change_happens_once(sample: Sample, found: Milestone, temperature: Temperature) {
  require temperature >= sample.diagram.shape.floor, sample.is_right_at(found)

  spec before = found.last_before()

  claim sample.is_past(found.change, temperature) == (temperature < before)

  if temperature < before {
    regions_come_in_order(sample.diagram, sample.overall, before - 1, temperature)
  } else {
    regions_come_in_order(sample.diagram, sample.overall, temperature, before)
  }
}

fn Sample.coldest_where(self, holds: fn(Region) -> Bool) -> Temperature {
  last_where(@diagram.shape.ceiling, @diagram.shape.floor, t => holds(@region(t)))
}

// Counting down from `high` to `low`, the last number that `holds` is true of. It has to be true of
// `high`, and to stay false once it has turned false.
pub fn last_where(high: Int, low: Int, holds: fn(Int) -> Bool) -> Int {
  require low <= high

  claim low <= result <= high
  claim result == high or holds(result)
  claim result == low or not holds(result - 1)

  var inside = high, outside = low - 1
  while inside - outside > 1 {
    middle = (inside + outside) / 2
    if holds(middle) { inside = middle } else { outside = middle }
  }

  inside
}

// How much of the eutectic line is under a slope.
pub fn width(shape: Shape, slope: Slope) -> Int {
  (shape.foot(slope).share - shape.limit(slope)).abs()
}

// The slope on which the most mixtures pass through a slush on their way to a eutectic.
pub fn widest_slope(shape: Shape) -> Slope {
  shape.slopes().min_by(slope => -width(shape, slope)) else panic("every shape has slopes")
}

// A sample that shows a diagram off, with both a bend and a pause, and an instant between the two.
pub fn showcase(diagram: Diagram) -> (Sample, Instant) {
  shape = diagram.shape

  // With a compound it freezes γ first, on the side where that has longer to grow.
  slope: Slope = match shape.middle {
    :eutectic(_) => widest_slope(shape)
    :compound(compound) => if compound.colder_eutectic() == :left {
      :left_of_peak
    } else {
      :right_of_peak
    }
  }

  overall = snap((3 * shape.limit(slope) + shape.foot(slope).share) / 4, percent)
  sample = Sample { diagram, overall }
  slushy = (2 * sample.milestones()[0].temperature + sample.foot().temperature) / 3
  (sample, Instant { temperature: max(snap(slushy, degree), sample.foot().temperature) })
}
