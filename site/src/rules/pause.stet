// What a sample holds while it freezes without cooling.
import ./diagram { Diagram, Side }
import ./mixture { Progress, finished, mixture_at, pause_of, settle }
import ./units { Share, Temperature, whole }

// A mixture pauses just if it still has liquid at the eutectic temperature, and then it's there.
pub proof fn only_leftover_liquid_pauses(diagram: Diagram, overall: Share) {
  require 0 < overall < whole

  spec shape = diagram.shape
  spec has_leftover = settle(diagram, overall, shape.eutectic_temperature).has(:liquid)

  claim if has_leftover { pause_of(shape, overall) == shape.eutectic_temperature }
  claim if not has_leftover { pause_of(shape, overall) is none }
}

// A pure substance pauses at its own melting point, where it turns into its own solid.
pub proof fn a_pure_substance_stays_pure(diagram: Diagram, side: Side, progress: Progress) {
  spec pure = side.depth(0)
  spec melts_at = diagram.shape.flank(side).melts_at
  spec now = mixture_at(diagram, pure, melts_at, progress)

  claim pause_of(diagram.shape, pure) == melts_at
  claim not now.has(:solid(side.other()))
  claim now.liquid.composition == pure and now.portion(:solid(side)).composition == pure
}

// On the eutectic line, the liquid is the eutectic mixture, and each solid is at its limit.
pub proof fn the_eutectic_fixes_each_phase(diagram: Diagram, overall: Share, progress: Progress) {
  require pause_of(diagram.shape, overall) == diagram.shape.eutectic_temperature

  spec shape = diagram.shape
  spec now = mixture_at(diagram, overall, shape.eutectic_temperature, progress)

  claim now.liquid.composition == shape.eutectic_share
  claim now.a.composition == shape.a.limit
  claim now.b.composition == whole - shape.b.limit
  claim if progress > 0 { now.has(:solid(:a)) and now.has(:solid(:b)) }
}

// A pause takes the sample as it arrives, and each thousandth freezes a thousandth of that liquid.
pub proof fn liquid_runs_down_steadily(diagram: Diagram, overall: Share, progress: Progress) {
  claim if pause_of(diagram.shape, overall) is some(temperature) {
    arriving = settle(diagram, overall, temperature)
    now = mixture_at(diagram, overall, temperature, progress)
    finished * now.liquid.parts * arriving.parts()
      == (finished - progress) * arriving.liquid.parts * now.parts()
  }
}

// Neither solid melts to feed the other.
pub proof fn solids_only_grow(
  diagram: Diagram,
  overall: Share,
  temperature: Temperature,
  earlier: Progress,
  later: Progress,
) {
  require pause_of(diagram.shape, overall) == temperature, earlier <= later

  spec before = mixture_at(diagram, overall, temperature, earlier)
  spec after = mixture_at(diagram, overall, temperature, later)

  claim after.parts() == before.parts()
  claim after.a.parts >= before.a.parts and after.b.parts >= before.b.parts

  shape = diagram.shape
  newly_frozen = settle(diagram, overall, temperature).liquid.parts * (later - earlier)
  if 0 < overall < whole {
    prove after.a.parts - before.a.parts
      == newly_frozen * (whole - shape.b.limit - shape.eutectic_share)
    prove after.b.parts - before.b.parts == newly_frozen * (shape.eutectic_share - shape.a.limit)
  }
}
