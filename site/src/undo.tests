// What counts as one step of Undo and Redo, and that those are saved.
import test_tabs { open_tab }
import ./helpers { corners, drag, open_plain, plain_corners, point_at, pull }

with test_tabs

test "a whole drag is one step to undo, and a click on a handle is none" {
  tab = open_plain()
  pull(tab, (60.0, 400.0), (55.0, 400.0))
  point_at(tab, 50.0, 400.0)
  tab.pointer_up()
  drag(tab, (0.0, 800.0), (0.0, 802.0))
  tab.click("Undo")
  expect corners(tab) == plain_corners
  tab.press("ctrl+shift+z")
  expect corners(tab) == plain_corners.replace("60%", "50%") and tab.is_disabled("Redo")
  tab.press("ctrl+z")
  tab.press("ctrl+z")
  expect corners(tab).starts_with("327.5 °C") and tab.is_disabled("Undo")
}

test "Undo in the middle of a drag ends the drag" {
  tab = open_plain()
  pull(tab, (60.0, 400.0), (55.0, 400.0))
  tab.press("ctrl+z")
  point_at(tab, 50.0, 300.0)
  tab.pointer_up()
  expect corners(tab).ends_with("61.9%, 183 °C") and tab.is_enabled("Redo")
}

test "Undo and Redo are saved too" {
  tab = open_plain()
  tab.press_in("Eutectic point", "down")
  tab.click("Undo")
  expect corners(open_tab("/")) == plain_corners
  tab.click("Redo")
  expect corners(open_tab("/")).ends_with("60%, 399 °C")
}
