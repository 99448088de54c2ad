// No example, link or other tab costs a coach a diagram that they made.
import test_tabs { BrowserTab, css, open_tab }
import ./helpers { choose_example, copied_address, corners, enter, open_plain }

with test_tabs

const at_350 = "A and B: 60%, 350 °C"

fn set_eutectic(tab: BrowserTab, celsius: Str) {
  tab.click("Numbers")
  enter(tab, "Eutectic temperature", celsius)
}

// What the Examples menu has under "Your diagrams".
fn listed(tab: BrowserTab) -> List<Text> {
  tab.click("Examples")
  entries = tab.texts(css(".own-diagram"))
  expect tab.is_visible("Your diagrams") == not entries.is_empty()
  tab.press("escape")
  entries
}

fn link_to(example: Str) -> Text {
  colleague = open_tab("/", browser: "colleague")
  choose_example(colleague, example)
  copied_address(colleague)
}

test "a diagram that an example replaces is listed once, and can be chosen again" {
  tab = open_plain()
  set_eutectic(tab, "360")
  set_eutectic(tab, "350")
  expect listed(tab) == []
  choose_example(tab, "Silver and copper")
  choose_example(tab, "Lead and tin")
  tab.reload()
  expect listed(tab) == [at_350]
  choose_example(tab, at_350)
  expect corners(tab).ends_with("60%, 350 °C")
  choose_example(tab, "Lead and tin")
  expect listed(tab) == [at_350]
}

test "a diagram that a changed link replaces is listed" {
  tab = open_plain()
  set_eutectic(tab, "350")
  tab.visit(link_to("Silver and copper"))
  expect listed(tab) == []
  set_eutectic(tab, "770")
  tab.reload()
  expect corners(tab).ends_with("28.1%, 770 °C") and listed(tab) == [at_350]
}

test "a diagram that another tab's work replaces is listed" {
  first = open_plain()
  second = open_tab("/")
  set_eutectic(first, "350")
  set_eutectic(second, "300")
  first.close()
  second.close()
  tab = open_tab("/")
  expect corners(tab).ends_with("60%, 300 °C") and listed(tab) == [at_350]
}
