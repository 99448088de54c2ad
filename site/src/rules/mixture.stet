// How much of each phase a sample has, by the lever rule.
import ./diagram { Diagram, Shape, Side }
import ./regions { Phase, region_at }
import ./units { Share, Temperature, whole }

// How far a pause in the cooling has got, in thousandths.
pub const finished = 1000
pub type Progress = Int where 0 <= it <= finished

// One phase's composition, and its mass in the units of its mixture. It's absent with no parts.
pub data Portion { parts: Size, composition: Share }

const absent = Portion { parts: 0, composition: 0 }

pub const most_parts = finished * whole * whole

// Amounts are kept as whole parts, so nothing has been rounded, and the balance is exact.
pub type Mixture {
  pub readonly overall: Share,
  pub readonly liquid: Portion,
  pub readonly a: Portion,
  pub readonly b: Portion,
}
  claim 0 < @liquid.parts + @a.parts + @b.parts <= most_parts

  // The phases always add back to the sample's overall composition.
  claim @liquid.parts * @liquid.composition + @a.parts * @a.composition + @b.parts * @b.composition
    == (@liquid.parts + @a.parts + @b.parts) * @overall

pub fn Mixture.portion(self, phase: Phase) -> Portion {
  match phase {
    :liquid => @liquid
    :solid(:a) => @a
    :solid(:b) => @b
  }
}

pub fn Mixture.parts(self) -> Int { @liquid.parts + @a.parts + @b.parts }

pub fn Mixture.has(self, phase: Phase) -> Bool { @portion(phase).parts > 0 }

// A phase's share of the mass from 0 to 1, for drawing.
pub fn Mixture.fraction(self, phase: Phase) -> F64 { F64(@portion(phase).parts) / F64(@parts()) }

// The sample at rest at a temperature. If it pauses there, this is how it arrives.
pub fn settle(diagram: Diagram, overall: Share, temperature: Temperature) -> Mixture {
  require temperature >= diagram.shape.floor

  claim never panics
  claim result.overall == overall and result.parts() <= whole

  // It has all of the phases that its region is named for, and no others.
  claim every phase: Phase {
    result.has(phase) == region_at(diagram, overall, temperature).phases().has(phase)
  }

  // Each of those phases, taken by itself, would stay as it is.
  claim every phase: Phase {
    if result.has(phase) {
      region_at(diagram, result.portion(phase).composition, temperature).phases() == [phase]
    }
  }

  shape = diagram.shape
  all = Portion { parts: 1, composition: overall }
  match region_at(diagram, overall, temperature) {
    :liquid => Mixture { overall, liquid: all, a: absent, b: absent }
    :solid(:a) => Mixture { overall, liquid: absent, a: all, b: absent }
    :solid(:b) => Mixture { overall, liquid: absent, a: absent, b: all }
    :slush(:a) => {
      left = shape.solidus(:a).depth_down(temperature)
      (a, liquid) = lever(left, overall, shape.liquidus(:a).depth_up(temperature))
      Mixture { overall, liquid, a, b: absent }
    }
    :slush(:b) => {
      left = whole - shape.liquidus(:b).depth_up(temperature)
      (liquid, b) = lever(left, overall, whole - shape.solidus(:b).depth_down(temperature))
      Mixture { overall, liquid, a: absent, b }
    }
    :two_solids => {
      left = shape.solvus(:a).depth_down(temperature)
      (a, b) = lever(left, overall, whole - shape.solvus(:b).depth_down(temperature))
      Mixture { overall, liquid: absent, a, b }
    }
  }
}

// The phase at each end of a tie line weighs as much as the opposite arm is long.
fn lever(left: Share, overall: Share, right: Share) -> (Portion, Portion) {
  proved require left < overall < right

  (
    Portion { parts: right - overall, composition: left },
    Portion { parts: overall - left, composition: right },
  )
}

// The temperature at which a sample freezes without cooling, if there's one. That's the melting
// point of a pure substance, or else the eutectic's if any liquid is left by then.
pub fn pause_of(shape: Shape, overall: Share) -> Temperature? {
  if overall == 0 { return shape.a.melts_at }
  if overall == whole { return shape.b.melts_at }
  if shape.a.limit < overall < whole - shape.b.limit { return shape.eutectic_temperature }
  none
}

// The sample at a temperature. `progress` only matters if that's where the sample pauses.
pub fn mixture_at(
  diagram: Diagram,
  overall: Share,
  temperature: Temperature,
  progress: Progress,
) -> Mixture {
  require temperature >= diagram.shape.floor

  spec is_pausing = pause_of(diagram.shape, overall) == temperature
  claim never panics
  claim result.overall == overall
  claim if not is_pausing { result == settle(diagram, overall, temperature) }
  claim if is_pausing { result.has(:liquid) == (progress < finished) }

  // Three phases are only ever found together on the eutectic line.
  claim if result.has(:liquid) and result.has(:solid(:a)) and result.has(:solid(:b)) {
    temperature == diagram.shape.eutectic_temperature
  }

  arriving = settle(diagram, overall, temperature)
  if pause_of(diagram.shape, overall) != temperature { return arriving }
  if overall == 0 or overall == whole { return freeze_pure(overall, progress) }
  freeze_eutectic(diagram, arriving, progress)
}

fn freeze_pure(overall: Share, progress: Progress) -> Mixture {
  liquid = Portion { parts: finished - progress, composition: overall }
  solid = Portion { parts: progress, composition: overall }
  if overall == 0 {
    Mixture { overall, liquid, a: solid, b: absent }
  } else {
    Mixture { overall, liquid, a: absent, b: solid }
  }
}

// Turns some of the eutectic liquid into both solids, in the proportion that keeps its composition.
fn freeze_eutectic(diagram: Diagram, arriving: Mixture, progress: Progress) -> Mixture {
  spec ends = diagram.shape
  proved require arriving.has(:liquid) and arriving.liquid.composition == ends.eutectic_share
  proved require not arriving.has(:solid(:a)) or arriving.a.composition == ends.a.limit
  proved require not arriving.has(:solid(:b)) or arriving.b.composition == whole - ends.b.limit
  proved require arriving.parts() <= whole

  claim result.overall == arriving.overall
  claim result.has(:liquid) == (progress < finished)
  claim if progress > 0 { result.has(:solid(:a)) and result.has(:solid(:b)) }
  claim result.parts() == arriving.parts() * finished * (whole - ends.b.limit - ends.a.limit)

  shape = diagram.shape
  (left, middle, right) = (shape.a.limit, shape.eutectic_share, whole - shape.b.limit)
  (a, b) = lever(left, middle, right)
  scale = finished * (right - left)
  frozen = arriving.liquid.parts * progress
  unfrozen = arriving.liquid.parts * (finished - progress)
  Mixture {
    overall: arriving.overall,
    liquid: Portion { parts: unfrozen * (right - left), composition: middle },
    a: Portion { parts: arriving.a.parts * scale + frozen * a.parts, composition: left },
    b: Portion { parts: arriving.b.parts * scale + frozen * b.parts, composition: right },
  }
}
