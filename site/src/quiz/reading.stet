// Questions that are answered by reading the diagram.
import random { Rng }
import ../rules/cooling { Instant }
import ../rules/diagram { Shape }
import ../rules/ledger { weigh }
import ../rules/regions { Region, region_at, regions_of }
import ../rules/systems { System }
import ../rules/units { Share, Temperature, percent, temperature_text }
import ../rules/wording { composition_text, eutectic_name, phase_name, region_label }
import ./marking { composition_reading, reading_error, share_error, temperature_reading }
import ./question { Question }
import ./setup { Setup, round_between }

pub fn phases_present(system: System, edit rng: Rng) -> Question? {
  (overall, temperature) = try clear_point(system, edit rng)
  region = region_at(system.diagram, overall, temperature)
  right = region_label(system, region)

  // L + γ is on both sides of a compound, and is only offered once.
  options = regions_of(system.diagram.shape)
    .filter(other => other != :slush(:right_of_peak))
    .map(other => region_label(system, other))
  Question {
    topic: "Regions",
    prompt: "Which phases are present in a mixture of {composition_text(system, overall)} at {temperature_text(temperature)}?",
    answer: :choice(options, right),
    working: "The point is {whereabouts(system.diagram.shape, region)}.",
    overall,
    instant: Instant { temperature },
  }
}

fn whereabouts(shape: Shape, region: Region) -> Text {
  match region {
    :liquid => "above the liquidus, so nothing has frozen"
    :slush(slope) if slope.solid == :compound => "below the compound's liquidus but above the {eutectic_name(shape.eutectic_of(slope))} line, so it's partly frozen"
    :slush(slope) => "below the liquidus but above the solidus and the {eutectic_name(shape.eutectic_of(slope))} line, so it's partly frozen"
    :solid(:compound) => "on the compound's line"
    :solid(_) => "between the diagram's edge and the solubility limit, so one solid holds it all"
    :two_solids(:only) => "below the eutectic line and between the two solubility limits"
    :two_solids(eutectic) =>
      "below the {eutectic_name(eutectic)} line, and between the solubility limit and the compound"
  }
}

// A point that has some solid, and is too far from any boundary to be misread.
fn clear_point(system: System, edit rng: Rng) -> (Share, Temperature)? {
  (diagram, shape) = (system.diagram, system.diagram.shape)
  (across, up) = (share_error, reading_error(shape.ceiling - shape.floor) + 1)
  for _ in 0..40 {
    overall = 5 * percent * rng.between(1, 19)
    temperature = try round_between(shape.floor, shape.ceiling, edit rng)
    region = region_at(diagram, overall, temperature)
    is_clear = [(-across, -up), (-across, up), (across, -up), (across, up)].all(
      ((right, higher)) => {
        region_at(diagram, overall + right, temperature + higher) == region
      }
    )

    if is_clear and region != :liquid { return (overall, temperature) }
  }

  none
}

pub fn freezing_point(setup: Setup) -> Question {
  (system, overall) = (setup.system, setup.sample.overall)
  Question {
    topic: "Liquidus",
    prompt: "A melt of {composition_text(system, overall)} is cooled slowly. At what temperature do the first crystals appear?",
    answer: :quantity(temperature_reading(system.diagram.shape, setup.first_crystals)),
    working: "Follow {composition_text(system, overall)} down to the liquidus. The crystals are {phase_name(system, setup.sample.first_solid())}.",
    overall,
    instant: Instant { temperature: setup.first_crystals },
  }
}

pub fn liquid_left(setup: Setup) -> Question? {
  (system, overall) = (setup.system, setup.sample.overall)
  instant = Instant { temperature: try setup.slushy }
  if not setup.can_read_tie_line(instant) { return none }
  liquid = setup.sample.mixture(instant).liquid.composition
  Question {
    topic: "Tie line",
    prompt: "The melt of {composition_text(system, overall)} has cooled to {temperature_text(instant.temperature)}. What is the composition of the liquid that's left?",
    answer: :quantity(composition_reading(liquid, system.name_b)),
    working: "Draw the tie line at {temperature_text(instant.temperature)}, and read where it meets the liquidus.",
    overall,
    instant,
  }
}

pub fn last_liquid(setup: Setup) -> Question {
  (system, overall) = (setup.system, setup.sample.overall)
  foot = setup.sample.foot()
  Question {
    topic: "Eutectic",
    prompt: "At what temperature does the last of the {composition_text(system, overall)} melt freeze?",
    answer: :quantity(temperature_reading(system.diagram.shape, foot.temperature)),
    working: "The liquid slides down the liquidus to the {eutectic_name(setup.sample.eutectic())}, at {composition_text(system, foot.share)}, and finishes freezing there.",
    overall,
    instant: Instant { temperature: foot.temperature },
  }
}

pub fn phase_rule(setup: Setup, edit rng: Rng) -> Question {
  (system, foot) = (setup.system, setup.sample.foot())
  (moment, instant) = match rng.below(3) {
    0 => ("before it starts to freeze", setup.sample.start())
    1 if setup.slushy is some(temperature) =>
      ("at {temperature_text(temperature)}", Instant { temperature })
    else =>
      ("during the pause in its cooling", Instant { temperature: foot.temperature, progress: 500 })
  }

  phases = weigh(setup.sample.mixture(instant)).size
  Question {
    topic: "Phase rule",
    prompt: "At constant pressure, how many degrees of freedom does the {composition_text(system, setup.sample.overall)} sample have {moment}?",
    answer: :choice(["0", "1", "2", "3"], "{3 - phases}"),
    working: "With 2 components and {phases.with_noun("phase", "phases")}, F = C − P + 1 = 2 − {phases} + 1.",
    overall: setup.sample.overall,
    instant,
  }
}
