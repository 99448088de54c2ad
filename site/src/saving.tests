// The diagram that the browser keeps. Those that it replaces are in own_diagrams.tests.
import test_tabs { open_tab }
import ./helpers { choose_example, corners, open_plain, plain_corners }

with test_tabs

test "the diagram is there after a reload, and another tab doesn't disturb it" {
  tab = open_plain()
  other = open_tab("/")
  expect corners(other) == plain_corners
  choose_example(other, "Silver and copper")
  expect corners(tab) == plain_corners
  tab.reload()
  expect corners(tab).ends_with("28.1%, 779 °C")
}

test "a saved diagram whose lines cross isn't used" {
  tab = open_plain()
  saved = tab.stored(:local, "diagram") else panic("nothing was saved")
  tab.store(:local, "diagram", saved.replace(`"eutectic_share":6000`, `"eutectic_share":500`))
  tab.reload()
  expect corners(tab).ends_with("61.9%, 183 °C")
}
