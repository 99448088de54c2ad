// Changing a diagram that has one eutectic, by the mouse and the keys.
import test_tabs { BrowserTab, css, open_tab, role }
import ./helpers {
  choose_example, corners, drag, open_plain, plain_corners, point_at, pull, reason, setting,
}

with test_tabs

test "each corner moves only in the ways that it can" {
  tab = open_plain()
  expect corners(tab) == plain_corners
  drag(tab, (60.0, 400.0), (45.0, 300.0))
  drag(tab, (0.0, 800.0), (10.0, 900.0))
  drag(tab, (90.0, 300.0), (75.0, 350.0))
  drag(tab, (4.0, 0.0), (10.0, 50.0))
  expect corners(tab) == "900 °C | 20% | 10% | 600 °C | 75% | 98% | 45%, 300 °C"
  expect reason(tab) == ""
}

test "lines can be dragged too, and a bent one passes under the pointer" {
  tab = open_plain()
  drag(tab, (40.0, 400.0), (50.0, 440.0))
  expect setting(tab, "Eutectic point") == "60% B, 440 °C"

  // A quarter of the way down, a bow of 40 adds 40% of 3/16 of the width.
  drag(tab, (15.0, 710.0), (19.5, 710.0))
  expect setting(tab, "Liquidus on the A side") == "bend 40"
}

test "a drag stops before boundaries cross, says why, and carries on if it comes back" {
  tab = open_plain()
  pull(tab, (60.0, 400.0), (50.0, 700.0))
  expect setting(tab, "Eutectic point") == "50% B, 599 °C"
  expect reason(tab).ends_with("it has to stay at least 1 °C below the melting point of B.")
  expect tab.count(css(".collision")) == 2
  point_at(tab, 5.0, 300.0)
  expect setting(tab, "Eutectic point") == "21% B, 300 °C"
  expect reason(tab).starts_with("Stopped. The solubility limit on the A side has to stay")
  point_at(tab, 50.0, 300.0)
  expect setting(tab, "Eutectic point") == "50% B, 300 °C" and reason(tab) == ""
}

test "the reason stays after the drag, until the next thing is done" {
  tab = open_plain()
  drag(tab, (30.0, 600.0), (2.0, 600.0))
  expect setting(tab, "Liquidus on the A side") == "bend -66"
  expect reason(tab).contains("would finish freezing before it had started")
  choose_example(tab, "A and B")
  expect reason(tab) == ""
}

test "a limit that's dragged to the edge and back leaves its solvus alone" {
  tab = open_plain()
  pull(tab, (20.0, 400.0), (0.0, 400.0))
  expect tab.texts(css("#diagram .region-name")) == ["L", "L + A(s)", "L + β", "β", "A(s) + β"]
  point_at(tab, 20.0, 400.0)
  tab.pointer_up()
  expect corners(tab) == plain_corners
}

test "Escape puts the diagram back" {
  tab = open_plain()
  pull(tab, (60.0, 400.0), (45.0, 300.0))
  tab.press("escape")
  point_at(tab, 40.0, 200.0)
  tab.pointer_up()
  expect corners(tab) == plain_corners
}

test "the arrow keys move a handle, and are stopped in the same way" {
  tab = open_plain()
  tab.press_in("Eutectic point", "shift+up")
  tab.press_in("Eutectic point", "left")
  expect setting(tab, "Eutectic point") == "59.5% B, 410 °C"
  tab.press_in("Liquidus on the B side", "right")
  expect setting(tab, "Liquidus on the B side") == "bend -5"
  tab.press_in("Cold solubility in B", "shift+right")
  expect setting(tab, "Cold solubility in B") == "100% B"
  expect tab.has_text(role(:alert), "between 0% and 100%")
}

test "pulling a line off the edge gives a pure solid some solubility" {
  tab = open_plain()
  drag(tab, (20.0, 400.0), (0.0, 400.0))
  drag(tab, (0.0, 600.0), (12.0, 600.0))
  expect corners(tab) == "800 °C | 12% | 600 °C | 90% | 98% | 60%, 400 °C"
}

test "dragging the eutectic straight down doesn't round its composition" {
  tab = open_tab("/")
  tab.point_at(css("#diagram"), 368.0, 236.4)
  tab.pointer_down()
  tab.point_at(css("#diagram"), 369.0, 275.7)
  expect setting(tab, "Eutectic point") == "61.9% Sn, 150 °C"
}

test "a drag ends if the window changes its layout" {
  tab = open_plain()
  pull(tab, (60.0, 400.0), (45.0, 300.0))
  tab.resize(390, 800)
  tab.point_at(css("#diagram"), 200.0, 200.0)
  tab.pointer_up()
  expect corners(tab) == plain_corners
}

test "a drag follows the pointer on a diagram that's drawn larger" {
  tab = open_plain()
  tab.resize(1560, 1000)
  drag(tab, (60.0, 400.0), (45.0, 300.0))
  expect setting(tab, "Eutectic point") == "45% B, 300 °C"
}

fn hint(tab: BrowserTab) -> Text { tab.texts(css(".notice .hint")).join("") }

test "a handle that has the focus says what it is" {
  tab = open_plain()
  tab.focus("Solubility limit in A")
  expect hint(tab) == "Solubility limit in A. The most B that solid A can dissolve."
  tab.focus("Sample point")
  expect hint(tab).starts_with("Drag a handle")
}

test "the Tab key learns all that the pointer does about each handle" {
  tab = open_plain()
  names = List.filled_by(tab.count(css(".handle")), i => {
    tab.name_of(css(".handle:nth-child({i + 1} of .handle)"))
  })

  var by_keys = List<Text>()
  tab.focus(names[0])
  for _ in names {
    by_keys.push(hint(tab))
    tab.press("tab")
  }

  for i, name in names {
    [some(x), some(y)] =
      ["cx", "cy"].map(it => tab.attribute(name, it)?.to_float()) else panic("{name} has no place")
    tab.point_at(css("#diagram"), x, y)
    expect hint(tab) == by_keys[i] and hint(tab).starts_with("{name}. ")
  }
}
