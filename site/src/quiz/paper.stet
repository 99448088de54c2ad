// Writes a set of questions about a diagram, from the easiest to the hardest.
import random
import ../rules/systems { System }
import ./question { Question }
import ./ratio
import ./reading
import ./setup { choose }
import ./sums

pub const last_set = 99
pub type SetNumber = Int where 1 <= it <= last_set

// The same diagram and number always give the same set. A question is left out if the diagram has
// no room for it.
pub fn write(system: System, number: SetNumber) -> List<Question> {
  var rng = random.new(number)
  chosen = choose(system, number, edit rng)

  // The first question may take many draws, so it has a stream of its own.
  var points = random.stream(number, 1)
  drafts: List<Question?> = [
    reading.phases_present(system, edit points),
    reading.freezing_point(chosen),
    reading.liquid_left(chosen),
    reading.last_liquid(chosen),
    reading.phase_rule(chosen, edit rng),
    sums.crystal_mass(chosen),
    sums.eutectic_share(chosen),
    sums.total_solid(chosen),
    sums.pause_length(chosen, edit rng),
    sums.precipitate(chosen),
    sums.unknown_sample(chosen, edit rng),
    ratio.formula_ratio(system),
  ]

  drafts.filter_map(draft => draft)
}
