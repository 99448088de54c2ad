// How the solid in a sample is arranged. Crystals that grew in the liquid stay as grains, the
// eutectic freezes between them in layers, and a solid that comes out later forms specks in them.
import ./cooling { Instant, Sample }
import ./mixture { finished }
import ./regions { Phase }

// The grains are of the `first` solid. The numbers are fractions of the mass: `grains` and
// `eutectic` are of the whole sample, `specks` is of the grains, and `layers_of_first` is of the
// eutectic.
pub data Texture {
  first: Phase,
  second: Phase,
  grains: F64,
  eutectic: F64,
  specks: F64,
  layers_of_first: F64,
}

pub fn texture_at(sample: Sample, instant: Instant) -> Texture {
  (slope, first, second) = (sample.slope(), sample.first_solid(), sample.second_solid())
  arrival = Instant { temperature: sample.foot().temperature }
  frozen = frozen_at(sample, instant)
  is_past = sample.reaches_eutectic() and instant.temperature <= arrival.temperature
  grains = if is_past { frozen_at(sample, arrival) } else { frozen }

  // Once they're solid, the grains and the eutectic each cool as a sample of their own would.
  solid = Instant { temperature: min(instant.temperature, arrival.temperature), progress: finished }
  depth = min(slope.depth(sample.overall), slope.depth(sample.diagram.shape.limit(slope)))
  grain = Sample { ..sample, overall: slope.depth(depth) }.mixture(solid)
  layers = Sample { ..sample, overall: sample.foot().share }.mixture(solid)
  Texture {
    first,
    second,
    grains,
    eutectic: frozen - grains,
    specks: grain.fraction(second),
    layers_of_first: layers.fraction(first),
  }
}

fn frozen_at(sample: Sample, instant: Instant) -> F64 {
  1.0 - sample.mixture(instant).fraction(:liquid)
}
