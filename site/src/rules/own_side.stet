// A sample keeps to its own side of the compound. These go by the diagram's plain numbers, and not
// by the slopes that the cooling uses.
import ./cooling { Instant, Sample }
import ./units { whole }

// This covers a pause too.
pub proof fn the_far_solid_never_forms(sample: Sample, instant: Instant) {
  require instant.temperature >= sample.diagram.shape.floor

  spec now = sample.mixture(instant)

  claim match sample.diagram.shape.middle {
    :eutectic(_) => not now.has(:solid(:compound))
    :compound(compound) => (sample.overall < compound.peak.share or not now.has(:solid(:a)))
      and (sample.overall > compound.peak.share or not now.has(:solid(:b)))
      and (not now.has(:solid(:compound))
        or now.portion(:solid(:compound)).composition == compound.peak.share)
  }
}

// Between the limits, it pauses at its own side's eutectic, or at the peak if it's the compound.
pub proof fn each_side_has_its_own_pause(sample: Sample) {
  require sample.diagram.shape.has_compound()

  spec shape = sample.diagram.shape
  spec compound = shape.compound()

  claim if shape.a.limit < sample.overall < compound.peak.share {
    sample.pause() == compound.left.temperature
  }

  claim if sample.overall == compound.peak.share { sample.pause() == compound.peak.temperature }
  claim if compound.peak.share < sample.overall < whole - shape.b.limit {
    sample.pause() == compound.right.temperature
  }
}

// There's one temperature at most at which a sample changes without cooling.
pub proof fn a_sample_pauses_once_at_most(sample: Sample, one: Instant, other: Instant) {
  require min(one.temperature, other.temperature) >= sample.diagram.shape.floor

  claim if has_changed(sample, one) and has_changed(sample, other) {
    one.temperature == other.temperature
  }

  claim sample.milestones().count(it => it.change is :pure_freezes | :eutectic_freezes) <= 1
}

spec fn has_changed(sample: Sample, instant: Instant) -> Bool {
  sample.mixture(instant) != sample.mixture(Instant { ..instant, progress: 0 })
}
