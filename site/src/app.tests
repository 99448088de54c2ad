import test_tabs { css, open_tab }
import ./helpers { address_of, choose_example, enter, ledger, open_plain, path, setting }
import ./rules/drawn { Choice, Dragged }
import ./rules/systems { System }
import ./rules/units { hundredths }

with test_tabs

test "the first screen has lead and tin, with every region named" {
  tab = open_tab("/")
  expect tab.texts(css("#diagram .region-name")) == ["L", "L + α", "L + β", "α", "β", "α + β"]
  expect tab.texts(css("#diagram .value"))
    == ["327.5 °C", "18.3%", "1%", "231.9 °C", "97.8%", "61.9%, 183 °C"]
}

test "solids that dissolve nothing go by their own names, and have no region" {
  tab = open_tab("/")
  choose_example(tab, "Bismuth and cadmium")
  expect tab.texts(css("#diagram .region-name")) == ["L", "L + Bi(s)", "L + Cd(s)", "Bi(s) + Cd(s)"]
}

// The plot runs from 46 to 566 across, and from 454 up to 26.
test "the boundaries and regions are drawn through the diagram's points" {
  tab = open_plain()
  expect path(tab, "#diagram .liquidus.side-b") == "M 566.0 197.2 Q 462.0 240.0 358.0 282.8"
  expect path(tab, "#diagram .eutectic-line") == "M 150.0 282.8 L 514.0 282.8"
  expect path(tab, "#diagram .slush-a")
    == "M 46.0 111.6 Q 202.0 197.2 358.0 282.8 L 150.0 282.8 Q 98.0 197.2 46.0 111.6 Z"
}

test "the help opens by its button or its key, and closes" {
  tab = open_tab("/")
  tab.click("Help")
  expect tab.is_visible("Tie line")
  tab.click("Close")
  expect not tab.is_visible("Tie line")
  tab.press("?")
  expect tab.is_visible("Tie line")
}

test "the page fits a phone, where the diagram can still be dragged" {
  tab = open_plain()
  tab.resize(360, 740)
  for pane in ["Numbers", "Questions", "Sample"] {
    tab.click(pane)
    expect not tab.overflows_horizontally(css("html"))
  }

  // On a phone the plot runs from 40 to 366 across, and from 354 up to 26.
  tab.finger_down(css("#diagram"), 235.6, 222.8)
  tab.finger_move(css("#diagram"), 203.0, 255.6)
  tab.finger_up()
  expect setting(tab, "Eutectic point") == "50% B, 300 °C"
}

test "on any diagram, the table adds back to the sample" (
  dragged: Dragged,
  choice: Choice,
  tick: u8,
) {
  set_time_limit(120s)
  sample = dragged.sample(choice)
  tab = open_tab(address_of(System { name_a: "A", name_b: "L + A", diagram: sample.diagram }))
  overall = hundredths(sample.overall)
  enter(tab, "Composition", overall)
  tab.type("Time", "{Int(tick) * 200 / 255}")
  expect ledger(tab).last() == "Total | 100.00 g | {overall}% | {overall} g"
  expect tab.count(css(".timeline li")) >= 2 and tab.count(css(".toast")) == 0
  tab.click("Questions")
  expect tab.count(css(".question")) >= 7
}

test "nothing breaks when the page is used at random" {
  set_time_limit(120s)
  tab = open_tab("/")
  tab.set_frame_rate(4)
  tab.run_random_steps(150)
}

test "the axes are numbered where their values are" {
  tab = open_plain()
  expect tab.attribute(css("#diagram .tick", text: "400"), "y")?.starts_with("282.") == true
  expect tab.attribute(css("#diagram .tick", text: "50"), "x") == "306"
}
