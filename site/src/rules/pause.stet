// What a sample holds while it freezes without cooling.
import ./diagram { Diagram, Solid }
import ./mixture { Progress, finished, mixture_at, pause_of, settle }
import ./units { Share, Temperature }

// A mixture pauses just if it still has liquid at the eutectic temperature, and then it's there.
pub proof fn only_leftover_liquid_pauses(diagram: Diagram, overall: Share) {
  spec shape = diagram.shape
  spec slope = shape.slope_at(overall)

  require overall != shape.top(slope).share

  spec has_leftover = settle(diagram, overall, shape.foot(slope).temperature).has(:liquid)

  claim if has_leftover { pause_of(shape, overall) == shape.foot(slope).temperature }
  claim if not has_leftover { pause_of(shape, overall) is none }
}

// A pure substance or the compound pauses at its own melting point, and turns into its own solid.
pub proof fn a_pure_substance_stays_pure(diagram: Diagram, solid: Solid, progress: Progress) {
  require solid.is_on(diagram.shape)

  spec pure = diagram.shape.pure(solid)
  spec now = mixture_at(diagram, pure.share, pure.temperature, progress)

  claim pause_of(diagram.shape, pure.share) == pure.temperature
  claim every other: Solid { other == solid or not now.has(:solid(other)) }
  claim now.liquid.composition == pure.share
    and now.portion(:solid(solid)).composition == pure.share
}

// On the eutectic line, the liquid is the eutectic mixture, and each solid is at its limit.
pub proof fn the_eutectic_fixes_each_phase(diagram: Diagram, overall: Share, progress: Progress) {
  spec shape = diagram.shape
  spec slope = shape.slope_at(overall)
  spec facing = shape.facing(slope)

  require pause_of(shape, overall) == shape.foot(slope).temperature

  spec now = mixture_at(diagram, overall, shape.foot(slope).temperature, progress)

  claim now.liquid.composition == shape.foot(slope).share
  claim now.portion(:solid(slope.solid)).composition == shape.limit(slope)
  claim now.portion(:solid(facing.solid)).composition == shape.limit(facing)
  claim if progress > 0 {
    now.has(:solid(slope.solid)) and now.has(:solid(facing.solid))
  }
}

// A pause takes the sample as it arrives, and each thousandth freezes a thousandth of that liquid.
pub proof fn liquid_runs_down_steadily(diagram: Diagram, overall: Share, progress: Progress) {
  claim if pause_of(diagram.shape, overall) is some(temperature) {
    arriving = settle(diagram, overall, temperature)
    now = mixture_at(diagram, overall, temperature, progress)
    finished * now.liquid.parts * arriving.parts()
      == (finished - progress) * arriving.liquid.parts * now.parts()
  }
}

// Neither solid melts to feed the other.
pub proof fn solids_only_grow(
  diagram: Diagram,
  overall: Share,
  temperature: Temperature,
  earlier: Progress,
  later: Progress,
) {
  require pause_of(diagram.shape, overall) == temperature, earlier <= later

  spec before = mixture_at(diagram, overall, temperature, earlier)
  spec after = mixture_at(diagram, overall, temperature, later)

  claim after.parts() == before.parts()
  claim after.left.parts >= before.left.parts and after.right.parts >= before.right.parts

  (shape, eutectic) = (diagram.shape, before.eutectic)
  newly_frozen = settle(diagram, overall, temperature).liquid.parts * (later - earlier)
  if temperature == shape.eutectic(eutectic).temperature {
    middle = shape.eutectic(eutectic).share
    prove after.left.parts - before.left.parts
      == newly_frozen * (shape.limit(eutectic.slope(:b)) - middle)
    prove after.right.parts - before.right.parts
      == newly_frozen * (middle - shape.limit(eutectic.slope(:a)))
  }
}
