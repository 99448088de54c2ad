// A melting diagram of two substances with one eutectic, and what makes it legal.
import ./curve { Bow, Curve }
import ./units { Share, Temperature, degree, percent, whole }

// Substance A is at the left edge and B at the right, so a composition is the share of B.
pub type Side = a | b

pub fn Side.other(self) -> Side {
  if self == :a { :b } else { :a }
}

// How far a composition is from this side's edge. Given a depth, it gives the composition back.
pub fn Side.depth(self, composition: Share) -> Share {
  if self == :a { composition } else { whole - composition }
}

// One side's melting point, and the shape of its three curves. `limit` is how much of the other
// substance its solid can dissolve at the eutectic temperature, and `cold_limit` at the cold one.
pub data Flank {
  melts_at: Temperature,
  limit: Share,
  cold_limit: Share,
  liquidus_bow: Bow = 0,
  solidus_bow: Bow = 0,
  solvus_bow: Bow = 0,
}

// The numbers of a diagram that may not be legal. Both cold limits are at `cold_temperature`. It's
// drawn from `floor` up to `ceiling`, which only say how much of it is seen.
pub data Shape {
  a: Flank,
  b: Flank,
  eutectic_share: Share,
  eutectic_temperature: Temperature,
  cold_temperature: Temperature,
  floor: Temperature,
  ceiling: Temperature,
}

pub fn Shape.flank(self, side: Side) -> edit Flank {
  if side == :a { @a } else { @b }
}

// Where a liquid starts to freeze. It runs from the melting point down to the eutectic.
pub fn Shape.liquidus(self, side: Side) -> Curve {
  require @eutectic_temperature < @flank(side).melts_at

  flank = @flank(side)
  (top, bottom) = (flank.melts_at, @eutectic_temperature)
  Curve { top, bottom, start: 0, end: side.depth(@eutectic_share), bow: flank.liquidus_bow }
}

// Where a solid starts to melt. It runs from the melting point down to the solubility limit.
pub fn Shape.solidus(self, side: Side) -> Curve {
  require @eutectic_temperature < @flank(side).melts_at

  flank = @flank(side)
  (top, bottom) = (flank.melts_at, @eutectic_temperature)
  Curve { top, bottom, start: 0, end: flank.limit, bow: flank.solidus_bow }
}

// How much a solid can dissolve below the eutectic temperature. Past the cold limit it runs
// straight down.
pub fn Shape.solvus(self, side: Side) -> Curve {
  require @cold_temperature < @eutectic_temperature

  flank = @flank(side)
  (top, bottom) = (@eutectic_temperature, @cold_temperature)
  Curve { top, bottom, start: flank.limit, end: flank.cold_limit, bow: flank.solvus_bow }
}

// Why a shape, or a value for one of its numbers, isn't allowed.
pub type Fault =
  | melts_below_eutectic(Side)
  | limit_meets_eutectic(Side)
  | solidus_crosses_liquidus(Side)
  | dissolves_more_when_cold(Side)
  | above_ceiling(Side)
  | below_floor
  | below_cold_limits
  | doubles_back
  | share_out_of_range
  | temperature_out_of_range

// Points that have to be in order stay 1 °C or 1% apart, so that no region shrinks to a line.
fn Shape.flank_fault(self, side: Side) -> Fault? {
  flank = @flank(side)
  if flank.melts_at < @eutectic_temperature + degree { return :melts_below_eutectic(side) }
  if side.depth(@eutectic_share) < flank.limit + percent { return :limit_meets_eutectic(side) }
  if @solidus(side).lean() >= @liquidus(side).lean() { return :solidus_crosses_liquidus(side) }
  if flank.cold_limit > flank.limit { return :dissolves_more_when_cold(side) }
  if @ceiling < flank.melts_at + degree { return :above_ceiling(side) }
  none
}

pub fn Shape.fault(self) -> Fault? {
  if @flank_fault(:a) is some(fault) { return fault }
  if @flank_fault(:b) is some(fault) { return fault }
  if @eutectic_temperature < @floor + degree { return :below_floor }
  if @eutectic_temperature < @cold_temperature + degree { return :below_cold_limits }
  none
}

// A legal shape. Only this file can make one, so no drag, link or saved copy can give any other.
pub type Diagram { pub readonly shape: Shape }
  claim @shape.fault() is none

pub fn Diagram.new(shape: Shape) -> Diagram fails Fault {
  claim succeeds == (shape.fault() is none)
  claim if succeeds { result.shape == shape }

  if shape.fault() is some(fault) { fail fault }
  Diagram { shape }
}

// A shape as a link or a saved copy has it. Older ones have no `cold_temperature`, and their cold
// limits are at the floor.
pub data WrittenShape {
  a: Flank,
  b: Flank,
  eutectic_share: Share,
  eutectic_temperature: Temperature,
  cold_temperature: Temperature? = none,
  floor: Temperature,
  ceiling: Temperature,
}

pub Diagram is StandIn {
  fn stand_in(self) -> WrittenShape {
    Shape { a, b, eutectic_share, eutectic_temperature, cold_temperature, floor, ceiling } = @shape
    WrittenShape { a, b, eutectic_share, eutectic_temperature, cold_temperature, floor, ceiling }
  }

  fn from_stand_in(take written: WrittenShape) -> Diagram? {
    WrittenShape { a, b, eutectic_share, eutectic_temperature, floor, ceiling, .. } = written
    cold_temperature = written.cold_temperature else floor
    shape = Shape { a, b, eutectic_share, eutectic_temperature, cold_temperature, floor, ceiling }
    Diagram(shape) catch _ { return none }
  }
}

// This is what legal means for the picture, without the tests above. At every temperature, each
// solidus is nearer to its edge than its liquidus, and the two sides meet only at the eutectic.
pub proof fn boundaries_never_cross(diagram: Diagram, side: Side, temperature: Temperature) {
  spec shape = diagram.shape
  spec is_freezing = shape.eutectic_temperature <= temperature < shape.flank(side).melts_at
  spec is_frozen = temperature <= shape.eutectic_temperature
  spec eutectic = side.depth(shape.eutectic_share)

  claim shape.floor < shape.eutectic_temperature < shape.flank(side).melts_at < shape.ceiling
  claim shape.cold_temperature < shape.eutectic_temperature
  claim if is_freezing {
    shape.solidus(side).numerator(temperature) < shape.liquidus(side).numerator(temperature)
      and shape.solidus(side).depth_down(temperature) < shape.liquidus(side).depth_up(temperature)
      and shape.liquidus(side).depth_up(temperature) <= eutectic
  }

  claim if is_frozen { shape.solvus(side).depth_down(temperature) < eutectic }

  if is_freezing {
    curve.nested_curves_never_cross(shape.solidus(side), shape.liquidus(side), temperature)
  }
}

// Each boundary runs between the corners that the diagram's numbers give.
pub proof fn boundaries_join_the_corners(diagram: Diagram, side: Side) {
  spec shape = diagram.shape
  spec flank = if side == :a { shape.a } else { shape.b }
  spec eutectic = if side == :a { shape.eutectic_share } else { whole - shape.eutectic_share }

  claim passes(shape.liquidus(side), 0, flank.melts_at)
  claim passes(shape.liquidus(side), eutectic, shape.eutectic_temperature)
  claim passes(shape.solidus(side), 0, flank.melts_at)
  claim passes(shape.solidus(side), flank.limit, shape.eutectic_temperature)
  claim passes(shape.solvus(side), flank.limit, shape.eutectic_temperature)
  claim passes(shape.solvus(side), flank.cold_limit, shape.cold_temperature)

  // From there on down, the solvus stays at its cold limit.
  claim every colder: Temperature {
    if colder < shape.cold_temperature {
      shape.solvus(side).overshoot(flank.cold_limit, colder) == 0
    }
  }
}

spec fn passes(curve: Curve, depth: Share, temperature: Temperature) -> Bool {
  curve.bottom <= temperature <= curve.top and curve.overshoot(depth, temperature) == 0
}
