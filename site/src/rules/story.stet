// Tells in words what freezes, when and in what amounts.
import ./cooling { Change, Instant, Milestone, Sample }
import ./diagram { Eutectic }
import ./ledger { share_of, weigh }
import ./mixture { finished }
import ./regions { Region }
import ./systems { System }
import ./units { Share, share_text }
import ./wording { composition_text, eutectic_name, is_pure_solid, phase_name }

// What the cooling curve does at a chapter.
pub type Mark = bend | pause | unmarked

pub data Chapter { key title: Text, instant: Instant, mark: Mark, text: Text }

pub fn chapters(system: System, overall: Share) -> List<Chapter> {
  sample = Sample { diagram: system.diagram, overall }
  var told = sample.milestones().map(milestone => chapter(system, sample, milestone))
  told.push(Chapter {
    title: "At the end",
    instant: sample.end(),
    mark: :unmarked,
    text: ending(system, sample),
  })

  told
}

table heading(change: Change, of: Eutectic) -> Text {
  :starts_freezing  | _ => "Freezing starts"
  :ends_freezing    | _ => "Freezing ends"
  :pure_freezes     | _ => "It all freezes"
  :eutectic_freezes | _ => "The {eutectic_name(of)} freezes"
  :precipitates     | _ => "A second solid appears"
}

table mark_of(change: Change) -> Mark {
  :starts_freezing or :ends_freezing => :bend
  :pure_freezes or :eutectic_freezes => :pause
  :precipitates                      => :unmarked
}

fn chapter(system: System, sample: Sample, milestone: Milestone) -> Chapter {
  instant = Instant { temperature: milestone.temperature }
  first = phase_name(system, sample.first_solid())
  second = phase_name(system, sample.second_solid())
  text = match milestone.change {
    :starts_freezing =>
      "Crystals of {first} form{crystals(system, sample, instant)}. Their heat slows the cooling."
    :ends_freezing => "The last liquid goes, leaving only {first}. The cooling speeds up."
    :pure_freezes if sample.slope().solid == :compound => "The compound, {first}, freezes at one temperature like a pure substance, so the cooling pauses."
    :pure_freezes =>
      "Pure {system.name(sample.slope().side)} freezes at one temperature, so the cooling pauses."
    :eutectic_freezes => eutectic(system, sample, instant)
    :precipitates =>
      "The {first} is saturated, and {second} comes out of it. That gives too little heat to show."
  }

  Chapter {
    title: heading(milestone.change, sample.eutectic()),
    instant,
    mark: mark_of(milestone.change),
    text,
  }
}

fn crystals(system: System, sample: Sample, instant: Instant) -> Text {
  slope = sample.slope()
  if is_pure_solid(system, slope.solid) { return "" }
  depth = system.diagram.shape.solidus(slope).depth_down(instant.temperature)
  ", with {composition_text(system, slope.depth(depth))}"
}

fn eutectic(system: System, sample: Sample, instant: Instant) -> Text {
  before = sample.mixture(instant)
  after = sample.mixture(Instant { ..instant, progress: finished })
  formed = Region.two_solids(sample.eutectic()).phases().map(phase => {
    "{share_text(share_of(after, phase) - share_of(before, phase))} {phase_name(system, phase)}"
  })

  "The cooling pauses while the {share_text(share_of(before, :liquid))} that is liquid turns into {formed.join(" and ")}."
}

fn ending(system: System, sample: Sample) -> Text {
  amounts = weigh(sample.mixture(sample.end()))
    .map(entry => { "{share_text(entry.mass)} {phase_name(system, entry.phase)}" })

  if not sample.reaches_eutectic() { return "The solid is {amounts.join(" and ")}." }
  "The solid is {amounts.join(" and ")}, and {share_text(eutectic_amount(sample))} of it froze as eutectic."
}

// The share of a sample that's still liquid at the eutectic temperature, and so freezes there.
pub fn eutectic_amount(sample: Sample) -> Int {
  share_of(sample.mixture(Instant { temperature: sample.foot().temperature }), :liquid)
}
