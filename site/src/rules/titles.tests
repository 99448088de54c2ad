import ./drawn { Distance, Dragged }
import ./editing { Setting }
import ./systems { Name, Preset }

fn moved(preset: Preset, moves: List<(Setting, Distance)>) -> System {
  System { ..preset.system(), diagram: Dragged { preset, moves }.diagram() }
}

test "a title that's like no other has just the names and the eutectics" {
  expect titles([]) == []
  expect titles([Preset.plain.system(), Preset.plain_compound.system()])
    == ["A and B: 60%, 400 °C", "A and B: 40%, 500 °C and 80%, 400 °C"]
}

test "a title only adds the details that it needs" {
  systems = [
    moved(:plain, [(:melting_point(:a), 1000), (:floor, 500)]),
    moved(:plain, [(:limit(:a), 100)]),
    moved(:plain, [(:solvus_bow(:b), -5)]),
    moved(:plain, []),
  ]
  expect titles(systems).map(title => title.replace("A and B: 60%, 400 °C; melting points ", ""))
    == [
      "900 °C and 600 °C",
      "800 °C and 600 °C; limits 21% and 90%",
      "800 °C and 600 °C; limits 20% and 90%; bends 0, 0, 0, 0, 0, −5",
      "800 °C and 600 °C; limits 20% and 90%; straight lines",
    ]
}

test "molar masses tell two compounds apart" {
  example = Preset.plain_compound.system()
  expect titles([example, System { ..example, molar_mass_b: none }])
      .map(title => title.cut(';').1 else "")
    == [" molar masses 20 and 60", " molar masses 20 and none"]
}

test "any one number tells two diagrams apart, with no need for a count" (
  dragged: Dragged,
  setting: Setting,
  distance: Distance,
) {
  after = Dragged { ..dragged, moves: dragged.moves + [(setting, distance)] }
  systems = [dragged, after].map(it => it.system())
  expect titles(systems)[1].ends_with("(2)") == (systems[0] == systems[1])
}

test "names that would read alike get a count" {
  (name_a, name_b): (Name, Name) = each(("A", "B and C"), ("A  and B", "C"))
  plain = Preset.plain.system()
  expect titles([
    System { ..plain, name_a: "A and B", name_b: "C" },
    System { ..plain, name_a, name_b },
  ]) == ["A and B and C: 60%, 400 °C", "A and B and C: 60%, 400 °C (2)"]
}
