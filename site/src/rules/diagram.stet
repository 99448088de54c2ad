// A melting diagram of two substances, which may form a compound, and what makes it legal.
import ./curve { Bow, Curve }
import ./units { Share, Temperature, degree, percent, whole }

// Substance A is at the left edge and B at the right, so a composition is the share of B.
pub type Side = a | b

pub fn Side.other(self) -> Side {
  if self == :a { :b } else { :a }
}

// How far a composition is from this side's edge. Given a depth, it gives the composition back.
pub fn Side.depth(self, composition: Share) -> Share {
  if self == :a { composition } else { whole - composition }
}

pub type Solid = a | b | compound

// A slope under which it freezes.
pub table Solid.slope(self) -> Slope {
  :a        => :a
  :b        => :b
  :compound => :left_of_peak
}

// A line of the liquidus, with the solid that freezes under it. It's on one `side` of the eutectic
// that it runs down to, and its curves' depths are from that side's edge of the diagram.
pub table Slope | solid: Solid | side: Side {
  a             | :a           | :a
  left_of_peak  | :compound    | :b
  right_of_peak | :compound    | :a
  b             | :b           | :b
}

pub fn Slope.depth(self, composition: Share) -> Share { @side.depth(composition) }

// The slope that starts at this side's edge.
pub fn Side.slope(self) -> Slope {
  if self == :a { :a } else { :b }
}

// A diagram has only one, or else one on each side of its compound.
pub type Eutectic = only | left | right

// The slope that comes down to it from one side.
pub table Eutectic.slope(self, side: Side) -> Slope {
  :left  | :b => :left_of_peak
  :right | :a => :right_of_peak
  _      | :a => :a
  _      | :b => :b
}

pub data Spot { share: Share, temperature: Temperature }

// One side's melting point, and the shape of its three curves. `limit` is how much of the other
// substance its solid can dissolve at the eutectic temperature, and `cold_limit` at the cold one.
pub data Flank {
  melts_at: Temperature,
  limit: Share,
  cold_limit: Share,
  liquidus_bow: Bow = 0,
  solidus_bow: Bow = 0,
  solvus_bow: Bow = 0,
}

// A compound melts at its `peak`. The bows are those of the liquidus from there to each eutectic.
pub data Compound { peak: Spot, left: Spot, right: Spot, left_bow: Bow = 0, right_bow: Bow = 0 }

// In a tie it's the left one.
pub fn Compound.colder_eutectic(self) -> Eutectic {
  if @right.temperature < @left.temperature { :right } else { :left }
}

pub type Middle = eutectic(Spot) | compound(Compound)

// The numbers of a diagram that may not be legal. Both cold limits are at `cold_temperature`. It's
// drawn from `floor` up to `ceiling`, which only say how much of it is seen.
pub data Shape {
  a: Flank,
  b: Flank,
  middle: Middle,
  cold_temperature: Temperature,
  floor: Temperature,
  ceiling: Temperature,
}

pub fn Shape.has_compound(self) -> Bool { @middle is :compound(_) }

pub fn Solid.is_on(self, shape: Shape) -> Bool { self != :compound or shape.has_compound() }

pub fn Slope.is_on(self, shape: Shape) -> Bool { @solid.is_on(shape) }

pub fn Eutectic.is_on(self, shape: Shape) -> Bool { (self != :only) == shape.has_compound() }

pub fn Shape.compound(self) -> edit Compound {
  require @has_compound()

  match edit @middle {
    :compound(compound) => compound
    :eutectic(_) => panic("this diagram has no compound")
  }
}

pub fn Shape.flank(self, side: Side) -> edit Flank {
  if side == :a { @a } else { @b }
}

// These two go from left to right.
pub fn Shape.slopes(self) -> List<Slope> {
  if @has_compound() { [:a, :left_of_peak, :right_of_peak, :b] } else { [:a, :b] }
}

pub fn Shape.eutectics(self) -> List<Eutectic> {
  if @has_compound() { [:left, :right] } else { [:only] }
}

pub fn Shape.eutectic(self, eutectic: Eutectic) -> edit Spot {
  require eutectic.is_on(self)

  match edit @middle {
    :eutectic(spot) => spot
    :compound(compound) => if eutectic == :left { compound.left } else { compound.right }
  }
}

// A solid's composition when it's pure, and its melting point.
pub fn Shape.pure(self, solid: Solid) -> Spot {
  require solid.is_on(self)

  claim never panics

  match solid {
    :a => Spot { share: 0, temperature: @a.melts_at }
    :b => Spot { share: whole, temperature: @b.melts_at }
    :compound => @compound().peak
  }
}

// The slope that a composition cools through. A eutectic's own counts as the one to its right, and
// the compound's as the one to its left.
pub fn Shape.slope_at(self, composition: Share) -> Slope {
  match @middle {
    :eutectic(spot) => if composition < spot.share { :a } else { :b }
    :compound(compound) if composition <= compound.peak.share => if composition
        < compound.left.share {
      :a
    } else {
      :left_of_peak
    }
    :compound(compound) => if composition < compound.right.share { :right_of_peak } else { :b }
  }
}

pub fn Shape.eutectic_of(self, slope: Slope) -> Eutectic {
  if not @has_compound() { return :only }
  if slope is :a | :left_of_peak { :left } else { :right }
}

// The other slope that runs down to the same eutectic.
pub fn Shape.facing(self, slope: Slope) -> Slope { @eutectic_of(slope).slope(slope.side.other()) }

pub fn Shape.top(self, slope: Slope) -> Spot { @pure(slope.solid) }

pub fn Shape.foot(self, slope: Slope) -> Spot { @eutectic(@eutectic_of(slope)) }

pub fn Shape.liquidus_bow(self, slope: Slope) -> edit Bow {
  match slope {
    :a | :b => @flank(slope.side).liquidus_bow
    :left_of_peak => @compound().left_bow
    :right_of_peak => @compound().right_bow
  }
}

// The compound dissolves nothing, so its solidus and solvus both run straight down from its peak.
fn Shape.flank_of(self, slope: Slope) -> Flank {
  if slope.solid != :compound { return @flank(slope.side) }
  (peak, liquidus_bow) = (@compound().peak, @liquidus_bow(slope))
  depth = slope.depth(peak.share)
  Flank { melts_at: peak.temperature, limit: depth, cold_limit: depth, liquidus_bow }
}

// The composition of a slope's solid at the eutectic temperature.
pub fn Shape.limit(self, slope: Slope) -> Share {
  require slope.is_on(self)

  claim never panics

  slope.depth(@flank_of(slope).limit)
}

// Where a liquid starts to freeze. It runs from the melting point down to the eutectic.
pub fn Shape.liquidus(self, slope: Slope) -> Curve {
  require @foot(slope).temperature < @top(slope).temperature

  @descent(slope, slope.depth(@foot(slope).share), @flank_of(slope).liquidus_bow)
}

// Where a solid starts to melt. It runs from the melting point down to the solubility limit.
pub fn Shape.solidus(self, slope: Slope) -> Curve {
  require @foot(slope).temperature < @top(slope).temperature

  @descent(slope, @flank_of(slope).limit, @flank_of(slope).solidus_bow)
}

fn Shape.descent(self, slope: Slope, end: Share, bow: Bow) -> Curve {
  require @foot(slope).temperature < @top(slope).temperature

  (top, bottom) = (@top(slope).temperature, @foot(slope).temperature)
  Curve { top, bottom, start: slope.depth(@top(slope).share), end, bow }
}

// How much a solid can dissolve below the eutectic temperature. Past the cold limit it runs
// straight down.
pub fn Shape.solvus(self, slope: Slope) -> Curve {
  require @cold_temperature < @foot(slope).temperature

  flank = @flank_of(slope)
  (top, bottom) = (@foot(slope).temperature, @cold_temperature)
  Curve { top, bottom, start: flank.limit, end: flank.cold_limit, bow: flank.solvus_bow }
}

// Why a shape, or a value for one of its numbers, isn't allowed.
pub type Fault =
  | melts_below_eutectic(Slope)
  | limit_meets_eutectic(Slope)
  | solidus_crosses_liquidus(Side)
  | dissolves_more_when_cold(Side)
  | above_ceiling(Solid)
  | below_floor(Eutectic)
  | below_cold_limits(Eutectic)
  | doubles_back
  | share_out_of_range
  | temperature_out_of_range

// Points that have to be in order stay 1 °C or 1% apart, so that no region shrinks to a line.
fn Shape.slope_fault(self, slope: Slope) -> Fault? {
  require slope.is_on(self)

  claim never panics

  (top, foot) = (@top(slope), @foot(slope))
  if top.temperature < foot.temperature + degree { return :melts_below_eutectic(slope) }
  if slope.depth(foot.share) < @flank_of(slope).limit + percent {
    return :limit_meets_eutectic(slope)
  }

  if @solidus(slope).lean() >= @liquidus(slope).lean() {
    return :solidus_crosses_liquidus(slope.side)
  }

  if @flank_of(slope).cold_limit > @flank_of(slope).limit {
    return :dissolves_more_when_cold(slope.side)
  }

  if @ceiling < top.temperature + degree { return :above_ceiling(slope.solid) }
  none
}

pub fn Shape.fault(self) -> Fault? {
  claim never panics

  if @slope_fault(:a) is some(fault) { return fault }
  if @slope_fault(:b) is some(fault) { return fault }
  var lowest = Eutectic.only
  if @middle is :compound(compound) {
    if @slope_fault(:left_of_peak) is some(fault) { return fault }
    if @slope_fault(:right_of_peak) is some(fault) { return fault }
    lowest = compound.colder_eutectic()
  }

  temperature = @eutectic(lowest).temperature
  if temperature < @floor + degree { return :below_floor(lowest) }
  if temperature < @cold_temperature + degree { return :below_cold_limits(lowest) }
  none
}

// A legal shape. Only this file can make one, so no drag, link or saved copy can give any other.
pub type Diagram { pub readonly shape: Shape }
  claim @shape.fault() is none

pub fn Diagram.new(shape: Shape) -> Diagram fails Fault {
  claim succeeds == (shape.fault() is none)
  claim if succeeds { result.shape == shape }

  if shape.fault() is some(fault) { fail fault }
  Diagram { shape }
}

// A shape as a link or a saved copy has it. If it has no `cold_temperature`, its cold
// limits are at the floor. It has either a `compound` or both of the eutectic's numbers.
pub data WrittenShape {
  a: Flank,
  b: Flank,
  eutectic_share: Share?,
  eutectic_temperature: Temperature?,
  compound: Compound? = none,
  cold_temperature: Temperature? = none,
  floor: Temperature,
  ceiling: Temperature,
}

pub Diagram is StandIn {
  fn stand_in(self) -> WrittenShape {
    Shape { a, b, middle, cold_temperature, floor, ceiling } = @shape
    (eutectic_share, eutectic_temperature, compound): (
      Share?,
      Temperature?,
      Compound?,
    ) = match middle {
      :eutectic(spot) => (some(spot.share), some(spot.temperature), none)
      :compound(it) => (none, none, some(it))
    }

    WrittenShape {
      a,
      b,
      eutectic_share,
      eutectic_temperature,
      compound,
      cold_temperature,
      floor,
      ceiling,
    }
  }

  fn from_stand_in(take written: WrittenShape) -> Diagram? {
    WrittenShape { a, b, floor, ceiling, .. } = written
    middle: Middle = match (
      written.eutectic_share,
      written.eutectic_temperature,
      written.compound,
    ) {
      (some(share), some(temperature), none) => :eutectic(Spot { share, temperature })
      (none, none, some(compound)) => :compound(compound)
      else => return none
    }

    cold_temperature = written.cold_temperature else floor
    shape = Shape { a, b, middle, cold_temperature, floor, ceiling }
    Diagram(shape) catch _ { return none }
  }
}

// This is what legal means for the picture, without the tests above. At every temperature, each
// solidus is nearer to its edge than its liquidus, and two slopes only meet at a eutectic or the
// peak.
pub proof fn boundaries_never_cross(diagram: Diagram, slope: Slope, temperature: Temperature) {
  require slope.is_on(diagram.shape)

  spec shape = diagram.shape
  spec top = shape.top(slope)
  spec foot = shape.foot(slope)
  spec is_freezing = foot.temperature <= temperature < top.temperature
  spec is_frozen = temperature <= foot.temperature
  spec eutectic = slope.depth(foot.share)

  claim shape.floor < foot.temperature < top.temperature < shape.ceiling
  claim shape.cold_temperature < foot.temperature
  claim if is_freezing {
    shape.solidus(slope).numerator(temperature) < shape.liquidus(slope).numerator(temperature)
      and slope.depth(top.share) <= shape.solidus(slope).depth_down(temperature)
      and shape.solidus(slope).depth_down(temperature) < shape.liquidus(slope).depth_up(temperature)
      and shape.liquidus(slope).depth_up(temperature) <= eutectic
  }

  claim if is_frozen {
    slope.depth(top.share) <= shape.solvus(slope).depth_down(temperature) < eutectic
  }

  if is_freezing {
    curve.nested_curves_never_cross(shape.solidus(slope), shape.liquidus(slope), temperature)
  }
}

// Each boundary runs between the corners that the diagram's numbers give.
pub proof fn boundaries_join_the_corners(diagram: Diagram, side: Side) {
  spec shape = diagram.shape
  spec flank = if side == :a { shape.a } else { shape.b }
  spec foot = match shape.middle {
    :eutectic(spot) => spot
    :compound(compound) => if side == :a { compound.left } else { compound.right }
  }

  spec eutectic = if side == :a { foot.share } else { whole - foot.share }

  claim passes(shape.liquidus(side.slope()), 0, flank.melts_at)
  claim passes(shape.liquidus(side.slope()), eutectic, foot.temperature)
  claim passes(shape.solidus(side.slope()), 0, flank.melts_at)
  claim passes(shape.solidus(side.slope()), flank.limit, foot.temperature)
  claim passes(shape.solvus(side.slope()), flank.limit, foot.temperature)
  claim passes(shape.solvus(side.slope()), flank.cold_limit, shape.cold_temperature)

  // From there on down, the solvus stays at its cold limit.
  claim every colder: Temperature {
    if colder < shape.cold_temperature {
      shape.solvus(side.slope()).overshoot(flank.cold_limit, colder) == 0
    }
  }
}

// So do the compound's. Its liquidus lines are measured from the far edge, and its own is upright.
pub proof fn the_peak_joins_both_eutectics(diagram: Diagram, temperature: Temperature) {
  require diagram.shape.has_compound()

  spec shape = diagram.shape
  spec peak = shape.compound().peak
  spec left = shape.compound().left
  spec right = shape.compound().right

  claim shape.a.limit + percent <= left.share and left.share + percent <= peak.share
  claim peak.share + percent <= right.share and right.share + percent <= whole - shape.b.limit
  claim passes(shape.liquidus(:left_of_peak), whole - peak.share, peak.temperature)
  claim passes(shape.liquidus(:left_of_peak), whole - left.share, left.temperature)
  claim passes(shape.liquidus(:right_of_peak), peak.share, peak.temperature)
  claim passes(shape.liquidus(:right_of_peak), right.share, right.temperature)
  claim every slope: Slope {
    if slope.solid == :compound and temperature <= peak.temperature {
      is_hot = temperature >= shape.foot(slope).temperature
      line = if is_hot { shape.solidus(slope) } else { shape.solvus(slope) }
      line.overshoot(slope.depth(peak.share), temperature) == 0
    }
  }
}

spec fn passes(curve: Curve, depth: Share, temperature: Temperature) -> Bool {
  curve.bottom <= temperature <= curve.top and curve.overshoot(depth, temperature) == 0
}
