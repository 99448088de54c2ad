// Questions that take a calculation with the lever rule.
import random { Rng }
import ../rules/cooling { Instant, Sample }
import ../rules/diagram { Eutectic, Side }
import ../rules/mixture { Mixture, finished }
import ../rules/regions { Phase }
import ../rules/systems { System }
import ../rules/units { Share, brief, gram, percent, share_text, temperature_text }
import ../rules/wording { composition_text, eutectic_name, phase_name }
import ./marking { Quantity, amount_sum, composition_sum, mass_from_reading }
import ./question { Question }
import ./replies { Unit }
import ./setup { Setup, stretch }

// A tie line, as seen from the phase that's asked about. `near` is that phase's end.
data Lever { near: Share, overall: Share, far: Share }

fn lever_of(mixture: Mixture, phase: Phase, other: Phase) -> Lever {
  Lever {
    near: mixture.portion(phase).composition,
    overall: mixture.overall,
    far: mixture.portion(other).composition,
  }
}

fn Lever.length(self) -> Int { (@far - @near).abs() }

// The phase's share of `total`, to the nearest hundredth.
fn Lever.share_of(self, total: Int, unit: Unit) -> Quantity {
  amount_sum((100 * total * (@far - @overall).abs() + @length() / 2) / @length(), unit)
}

fn Lever.sum(self, total: Int, unit: Unit) -> Text {
  "{total} × {difference(@far, @overall)} ÷ {difference(@far, @near)} = {@share_of(total, unit).text()}"
}

fn difference(x: Share, y: Share) -> Text { "({brief(max(x, y))} − {brief(min(x, y))})" }

fn Lever.ends(self, system: System) -> Text {
  "from {share_text(min(@near, @far))} to {composition_text(system, max(@near, @far))}"
}

fn arrival(sample: Sample) -> Instant { Instant { temperature: sample.foot().temperature } }

// The tie line at the moment when a sample's liquid reaches the eutectic.
fn eutectic_lever(setup: Setup) -> Lever {
  lever_of(setup.sample.mixture(arrival(setup.sample)), :liquid, setup.sample.first_solid())
}

// A sample is part "eutectic" if there's only one, and otherwise part "the left eutectic".
fn article(eutectic: Eutectic) -> Str {
  if eutectic == :only { "" } else { "the " }
}

pub fn crystal_mass(setup: Setup) -> Question? {
  (system, overall, grams) = (setup.system, setup.sample.overall, setup.grams)
  instant = Instant { temperature: try setup.slushy }
  solid = setup.sample.first_solid()
  lever = lever_of(setup.sample.mixture(instant), solid, :liquid)
  exact = lever.share_of(grams, :grams)
  is_given = not setup.can_read_tie_line(instant)
  quantity = if is_given {
    exact
  } else {
    mass_from_reading(exact.value, grams, lever.length(), lever.ends(system))
  }

  given = if is_given { " The tie line runs {lever.ends(system)}." } else { "" }
  Question {
    topic: "Lever rule",
    prompt: "What mass of {phase_name(system, solid)} is there in {grams} g of the {composition_text(system, overall)} sample at {temperature_text(instant.temperature)}?{given}",
    answer: :quantity(quantity),
    working: "The tie line runs {lever.ends(system)}, and a phase's share is the opposite arm: {lever.sum(grams, :grams)}.",
    overall,
    instant,
    mass: grams * gram,
  }
}

pub fn eutectic_share(setup: Setup) -> Question {
  (system, lever, eutectic) = (setup.system, eutectic_lever(setup), setup.sample.eutectic())
  Question {
    topic: "Structure",
    prompt: "Once the {composition_text(system, lever.overall)} sample is solid, what percentage of it is {article(eutectic)}layered {eutectic_name(eutectic)}?",
    answer: :quantity(lever.share_of(100, :percent)),
    working: "The {eutectic_name(eutectic)} forms from the liquid that's left just above {temperature_text(arrival(setup.sample).temperature)}: {lever.sum(100, :percent)}.",
    overall: lever.overall,
    instant: arrival(setup.sample),
  }
}

pub fn total_solid(setup: Setup) -> Question {
  (system, solid, grams) = (setup.system, setup.sample.first_solid(), setup.grams)
  instant = Instant { ..arrival(setup.sample), progress: finished }
  lever = lever_of(setup.sample.mixture(instant), solid, setup.sample.second_solid())
  Question {
    topic: "Two solids",
    prompt: "What is the total mass of {phase_name(system, solid)} in {grams} g of the {composition_text(system, lever.overall)} sample, just as it finishes freezing?",
    answer: :quantity(lever.share_of(grams, :grams)),
    working: "It's in both the grains and the {eutectic_name(setup.sample.eutectic())}, so use the whole line, {lever.ends(system)}: {lever.sum(grams, :grams)}.",
    overall: lever.overall,
    instant,
    mass: grams * gram,
  }
}

pub fn pause_length(setup: Setup, edit rng: Rng) -> Question {
  (system, lever, eutectic) = (setup.system, eutectic_lever(setup), setup.sample.eutectic())
  seconds = 60 * rng.between(4, 10)
  Question {
    topic: "Cooling curve",
    prompt: "The cooling curve of the {eutectic_name(eutectic)} mixture pauses for {seconds} s. How long is the pause for the same mass of {composition_text(system, lever.overall)}, losing heat at the same rate?",
    answer: :quantity(lever.share_of(seconds, :seconds)),
    working: "The pause is in proportion to the liquid that's left to freeze: {lever.sum(seconds, :seconds)}.",
    overall: lever.overall,
    instant: Instant { ..arrival(setup.sample), progress: finished / 2 },
  }
}

// This needs a solid that loses at least 1% of what it has dissolved as it cools down the axis.
pub fn precipitate(setup: Setup) -> Question? {
  (system, shape) = (setup.system, setup.system.diagram.shape)
  preferred: Side = match setup.sample.eutectic() {
    :only => setup.sample.slope().side
    :left => :a
    :right => :b
  }

  side = try [preferred, preferred.other()].first_where(
    it => shape.flank(it).limit - shape.solvus(it.slope()).depth_down(shape.floor) >= percent
  )
  sample = Sample { diagram: system.diagram, overall: shape.limit(side.slope()) }
  (first, second) = (sample.first_solid(), sample.second_solid())
  lever = lever_of(sample.mixture(sample.end()), second, first)
  Question {
    topic: "Solvus",
    prompt: "Some {phase_name(system, first)} that is saturated at {temperature_text(sample.foot().temperature)} is cooled slowly to {temperature_text(shape.floor)}. What percentage of it turns into {phase_name(system, second)}?",
    answer: :quantity(lever.share_of(100, :percent)),
    working: "It has {composition_text(system, sample.overall)}, and the last tie line runs {lever.ends(system)}: {lever.sum(100, :percent)}.",
    overall: sample.overall,
    instant: sample.end(),
  }
}

// The lever rule backward, under another slope if there's room.
pub fn unknown_sample(setup: Setup, edit rng: Rng) -> Question {
  (system, shape) = (setup.system, setup.system.diagram.shape)
  (slope, eutectic) = (setup.second_slope, shape.eutectic_of(setup.second_slope))
  (low, high) = stretch(shape, slope)
  grains = 5 * rng.between(3, 8)
  shift = (grains * (high - low) + 50) / 100
  (overall, sign) = if slope.side == :a { (high - shift, "−") } else { (low + shift, "+") }
  quantity = composition_sum(overall, high - low, system.name_b)
  Question {
    topic: "Working backward",
    prompt: "An unknown sample has just finished freezing. By mass it's {grains}% primary grains of {phase_name(system, :solid(slope.solid))}, and the rest is {article(eutectic)}{eutectic_name(eutectic)}. What is its composition?",
    answer: :quantity(quantity),
    working: "It lies {grains}% of the way from the {eutectic_name(eutectic)} to the grains' composition: {brief(shape.foot(slope).share)} {sign} {brief(grains)} × {difference(low, high)} = {quantity.text()}.",
    overall,
    instant: Instant { temperature: shape.foot(slope).temperature, progress: finished },
  }
}
