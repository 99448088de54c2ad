// The page as a whole: its first screen, its help, and using it at random.
import test_tabs { css, open_tab }
import ./helpers { address_of, choose_example, enter, ledger, open_plain }
import ./rules/drawn { Choice, Dragged }
import ./rules/systems { System }
import ./rules/units { hundredths }

with test_tabs

test "the first screen has lead and tin, with every region named" {
  tab = open_tab("/")
  expect tab.texts(css("#diagram .region-name")) == ["L", "L + α", "L + β", "α", "β", "α + β"]
  expect tab.texts(css("#diagram .value"))
    == ["327.5 °C", "18.3%", "1%", "231.9 °C", "97.8%", "61.9%, 183 °C"]
}

test "solids that dissolve nothing go by their own names, and have no region" {
  tab = open_tab("/")
  choose_example(tab, "Bismuth and cadmium")
  expect tab.texts(css("#diagram .region-name")) == ["L", "L + Bi(s)", "L + Cd(s)", "Bi(s) + Cd(s)"]
}

test "the help opens by its button or its key, and closes" {
  tab = open_tab("/")
  tab.click("Help")
  expect tab.is_visible("Tie line")
  tab.click("Close")
  expect not tab.is_visible("Tie line")
  tab.press("?")
  expect tab.is_visible("Tie line")
}

test "the page fits a phone" {
  tab = open_plain()
  tab.resize(360, 740)
  for pane in ["Numbers", "Questions", "Sample"] {
    tab.click(pane)
    expect not tab.overflows_horizontally(css("html"))
  }
}

test "on any diagram, the table adds back to the sample" (
  dragged: Dragged,
  choice: Choice,
  tick: u8,
) {
  set_time_limit(120s)
  sample = dragged.sample(choice)
  tab = open_tab(address_of(System { name_a: "A", name_b: "L + A", diagram: sample.diagram }))
  overall = hundredths(sample.overall)
  enter(tab, "Composition", overall)
  tab.type("Time", "{Int(tick) * 200 / 255}")
  expect ledger(tab).last() == "Total | 100.00 g | {overall}% | {overall} g"
  expect tab.count(css(".timeline li")) >= 2 and tab.count(css(".toast")) == 0
  tab.click("Questions")
  expect tab.count(css(".question")) >= 7
}

test "nothing breaks when the page is used at random" {
  set_time_limit(120s)
  tab = open_tab("/")
  tab.set_frame_rate(4)
  tab.run_random_steps(150)
}
