// The list that the page calls "Your diagrams".
import json { Json }
import ./systems { Preset, System }

// The newest is first.
pub data Shelf { systems: List<System> = [] }
pub Shelf is Json

const examples: List<System> = Preset.all.map(preset => preset.system())

// Such a diagram can always be had again.
pub fn is_example(system: System) -> Bool { examples.has(system) }

pub fn Shelf.add(edit self, system: System) {
  spec is_new = not is_example(system) and not (old @systems).has(system)
  claim @systems == if is_new { [system] + old @systems } else { old @systems }

  // Afterward it can be had again, and so can all that could before.
  claim is_example(system) or @systems.has(system)
  claim every other in old @systems { @systems.has(other) }

  if not is_example(system) and not @systems.has(system) { @systems.insert(0, system) }
}

pub fn Shelf.remove(edit self, system: System) {
  claim not @systems.has(system)
  claim @systems == (old @systems).filter(other => other != system)

  @systems.retain(other => other != system)
}

test "an example is left off until any part of it has changed" {
  example = each(Preset.all).system()
  renamed = System { ..example, name_a: "X" }
  var shelf = Shelf {}
  for system in [example, renamed, example, renamed] { shelf.add(system) }
  expect shelf.systems == [renamed]
}
