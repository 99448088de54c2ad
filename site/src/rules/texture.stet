// How the solid in a sample is arranged. Crystals that grew in the liquid stay as grains, the
// eutectic freezes between them in layers, and a solid that comes out later forms specks in them.
import ./cooling { Instant, Sample }
import ./diagram { Side }
import ./mixture { finished }

// These are fractions of the mass. `grains` and `eutectic` are of the whole sample, `specks` is of
// the grains, and `layers_of_a` is of the eutectic.
pub data Texture { side: Side, grains: F64, eutectic: F64, specks: F64, layers_of_a: F64 }

pub fn texture_at(sample: Sample, instant: Instant) -> Texture {
  (shape, side) = (sample.diagram.shape, sample.side())
  arrival = Instant { temperature: shape.eutectic_temperature }
  frozen = frozen_at(sample, instant)
  is_past = sample.reaches_eutectic() and instant.temperature <= arrival.temperature
  grains = if is_past { frozen_at(sample, arrival) } else { frozen }

  // Once they're solid, the grains and the eutectic each cool as a sample of their own would.
  solid = Instant { temperature: min(instant.temperature, arrival.temperature), progress: finished }
  depth = min(side.depth(sample.overall), shape.flank(side).limit)
  grain = Sample { ..sample, overall: side.depth(depth) }.mixture(solid)
  layers = Sample { ..sample, overall: shape.eutectic_share }.mixture(solid)
  Texture {
    side,
    grains,
    eutectic: frozen - grains,
    specks: grain.fraction(:solid(side.other())),
    layers_of_a: layers.fraction(:solid(:a)),
  }
}

fn frozen_at(sample: Sample, instant: Instant) -> F64 {
  1.0 - sample.mixture(instant).fraction(:liquid)
}
