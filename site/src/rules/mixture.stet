// How much of each phase a sample has, by the lever rule.
import ./diagram { Diagram, Eutectic, Shape, Side }
import ./regions { Phase, boundaries_have_one_phase, region_at }
import ./units { Share, Temperature, whole }

// How far a pause in the cooling has got, in thousandths.
pub const finished = 1000
pub type Progress = Int where 0 <= it <= finished

// One phase's composition, and its mass in the units of its mixture. It's absent with no parts.
pub data Portion { parts: Size, composition: Share }

const absent = Portion { parts: 0, composition: 0 }

pub const most_parts = finished * whole * whole

// Amounts are kept as whole parts, so nothing has been rounded, and the balance is exact. A
// sample can only have the two solids that are to the `left` and `right` of its `eutectic`.
pub type Mixture {
  pub readonly overall: Share,
  pub readonly eutectic: Eutectic,
  pub readonly liquid: Portion,
  pub readonly left: Portion,
  pub readonly right: Portion,
}
  claim 0 < @liquid.parts + @left.parts + @right.parts <= most_parts

  // The phases always add back to the sample's overall composition.
  claim @liquid.parts * @liquid.composition
      + @left.parts * @left.composition
      + @right.parts * @right.composition
    == (@liquid.parts + @left.parts + @right.parts) * @overall

pub fn Mixture.portion(self, phase: Phase) -> Portion {
  match phase {
    :liquid => @liquid
    :solid(solid) if solid == @eutectic.slope(:a).solid => @left
    :solid(solid) if solid == @eutectic.slope(:b).solid => @right
    :solid(_) => absent
  }
}

pub fn Mixture.parts(self) -> Int { @liquid.parts + @left.parts + @right.parts }

pub fn Mixture.has(self, phase: Phase) -> Bool { @portion(phase).parts > 0 }

// A phase's share of the mass from 0 to 1, for drawing.
pub fn Mixture.fraction(self, phase: Phase) -> F64 { F64(@portion(phase).parts) / F64(@parts()) }

// The sample at rest at a temperature. If it pauses there, this is how it arrives.
pub fn settle(diagram: Diagram, overall: Share, temperature: Temperature) -> Mixture {
  require temperature >= diagram.shape.floor

  claim never panics
  claim result.overall == overall and result.parts() <= whole
  claim result.eutectic == diagram.shape.eutectic_of(diagram.shape.slope_at(overall))

  // It has all of the phases that its region is named for, and no others.
  claim every phase: Phase {
    result.has(phase) == region_at(diagram, overall, temperature).phases().has(phase)
  }

  // Each of those phases, taken by itself, would stay as it is.
  claim every phase: Phase {
    if result.has(phase) {
      region_at(diagram, result.portion(phase).composition, temperature).phases() == [phase]
    }
  }

  shape = diagram.shape
  slope = shape.slope_at(overall)
  eutectic = shape.eutectic_of(slope)
  proof boundaries_have_one_phase(diagram, eutectic.slope(:a), temperature)
  proof boundaries_have_one_phase(diagram, eutectic.slope(:b), temperature)
  region = region_at(diagram, overall, temperature)
  prove region == :liquid
    or region == :solid(slope.solid)
    or region == :slush(slope)
    or region == :two_solids(eutectic)
  all = Portion { parts: 1, composition: overall }
  match (region, slope.side) {
    (:liquid, _) => Mixture { overall, eutectic, liquid: all, left: absent, right: absent }
    (:solid(_), :a) => Mixture { overall, eutectic, liquid: absent, left: all, right: absent }
    (:solid(_), :b) => Mixture { overall, eutectic, liquid: absent, left: absent, right: all }
    (:slush(_), :a) => {
      from = shape.solidus(slope).depth_down(temperature)
      (left, liquid) = lever(from, overall, shape.liquidus(slope).depth_up(temperature))
      Mixture { overall, eutectic, liquid, left, right: absent }
    }
    (:slush(_), :b) => {
      from = whole - shape.liquidus(slope).depth_up(temperature)
      (liquid, right) = lever(from, overall, whole - shape.solidus(slope).depth_down(temperature))
      Mixture { overall, eutectic, liquid, left: absent, right }
    }
    (:two_solids(_), _) => {
      from = shape.solvus(eutectic.slope(:a)).depth_down(temperature)
      to = whole - shape.solvus(eutectic.slope(:b)).depth_down(temperature)
      (left, right) = lever(from, overall, to)
      Mixture { overall, eutectic, liquid: absent, left, right }
    }
  }
}

// The phase at each end of a tie line weighs as much as the opposite arm is long.
fn lever(left: Share, overall: Share, right: Share) -> (Portion, Portion) {
  proved require left < overall < right

  (
    Portion { parts: right - overall, composition: left },
    Portion { parts: overall - left, composition: right },
  )
}

// The temperature at which a sample freezes without cooling, if there's one. That's the melting
// point of a pure substance or the compound, or else its eutectic's if any liquid is left by then.
pub fn pause_of(shape: Shape, overall: Share) -> Temperature? {
  slope = shape.slope_at(overall)
  if overall == shape.top(slope).share { return shape.top(slope).temperature }
  if slope.depth(overall) > slope.depth(shape.limit(slope)) { return shape.foot(slope).temperature }
  none
}

// The sample at a temperature. `progress` only matters if that's where the sample pauses.
pub fn mixture_at(
  diagram: Diagram,
  overall: Share,
  temperature: Temperature,
  progress: Progress,
) -> Mixture {
  require temperature >= diagram.shape.floor

  spec is_pausing = pause_of(diagram.shape, overall) == temperature
  claim never panics
  claim result.overall == overall
  claim if not is_pausing { result == settle(diagram, overall, temperature) }
  claim if is_pausing { result.has(:liquid) == (progress < finished) }

  claim result.eutectic == diagram.shape.eutectic_of(diagram.shape.slope_at(overall))
  claim if is_pausing and temperature == diagram.shape.eutectic(result.eutectic).temperature {
    result.liquid.composition == diagram.shape.eutectic(result.eutectic).share
      and result.left.composition == diagram.shape.limit(result.eutectic.slope(:a))
      and result.right.composition == diagram.shape.limit(result.eutectic.slope(:b))
      and (progress == 0 or (result.left.parts > 0 and result.right.parts > 0))
  }

  claim if is_pausing {
    has_frozen(settle(diagram, overall, temperature), result, progress)
  }

  // Three phases are only ever found together on the eutectic line.
  claim if result.has(:liquid) and result.left.parts > 0 and result.right.parts > 0 {
    temperature == diagram.shape.eutectic(result.eutectic).temperature
  }

  arriving = settle(diagram, overall, temperature)
  if pause_of(diagram.shape, overall) != temperature { return arriving }
  slope = diagram.shape.slope_at(overall)
  if overall == diagram.shape.top(slope).share {
    return freeze_pure(arriving, slope.side, progress)
  }

  freeze_eutectic(diagram, arriving, progress)
}

// Whether just so many thousandths of the liquid that a sample arrived with have gone.
pub spec fn has_frozen(arriving: Mixture, now: Mixture, progress: Progress) -> Bool {
  finished * now.liquid.parts * arriving.parts()
    == (finished - progress) * arriving.liquid.parts * now.parts()
}

fn freeze_pure(arriving: Mixture, side: Side, progress: Progress) -> Mixture {
  claim if arriving.liquid.parts == arriving.parts() { has_frozen(arriving, result, progress) }

  (overall, eutectic) = (arriving.overall, arriving.eutectic)
  liquid = Portion { parts: finished - progress, composition: overall }
  solid = Portion { parts: progress, composition: overall }
  if side == :a {
    Mixture { overall, eutectic, liquid, left: solid, right: absent }
  } else {
    Mixture { overall, eutectic, liquid, left: absent, right: solid }
  }
}

// Turns some of the eutectic liquid into both solids, in the proportion that keeps its composition.
fn freeze_eutectic(diagram: Diagram, arriving: Mixture, progress: Progress) -> Mixture {
  spec low = diagram.shape.limit(arriving.eutectic.slope(:a))
  spec high = diagram.shape.limit(arriving.eutectic.slope(:b))
  proved require arriving.eutectic.is_on(diagram.shape) and arriving.has(:liquid)
  proved require arriving.liquid.composition == diagram.shape.eutectic(arriving.eutectic).share
  proved require arriving.left.parts == 0 or arriving.left.composition == low
  proved require arriving.right.parts == 0 or arriving.right.composition == high
  proved require arriving.parts() <= whole

  claim result.overall == arriving.overall
  claim result.has(:liquid) == (progress < finished)
  claim if progress > 0 { result.left.parts > 0 and result.right.parts > 0 }
  claim result.parts() == arriving.parts() * finished * (high - low)
  claim result.liquid.parts == arriving.liquid.parts * (finished - progress) * (high - low)
  claim has_frozen(arriving, result, progress)

  (shape, eutectic) = (diagram.shape, arriving.eutectic)
  (from, to) = (shape.limit(eutectic.slope(:a)), shape.limit(eutectic.slope(:b)))
  middle = shape.eutectic(eutectic).share
  (left, right) = lever(from, middle, to)
  scale = finished * (to - from)
  frozen = arriving.liquid.parts * progress
  unfrozen = arriving.liquid.parts * (finished - progress)
  prove arriving.left.parts * scale >= 0 and arriving.right.parts * scale >= 0

  Mixture {
    overall: arriving.overall,
    eutectic,
    liquid: Portion { parts: unfrozen * (to - from), composition: middle },
    left: Portion { parts: arriving.left.parts * scale + frozen * left.parts, composition: from },
    right: Portion { parts: arriving.right.parts * scale + frozen * right.parts, composition: to },
  }
}
