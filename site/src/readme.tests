// The example in README.md, step by step.
import test_tabs { css }
import ./helpers { corners, drag, enter, feedback, ledger, open_plain, steps }

with test_tabs

test "the example runs as it's shown, whether the eutectic is dragged or typed" {
  tab = open_plain()
  if each(true, false) {
    drag(tab, (60.0, 400.0), (50.0, 400.0))
  } else {
    tab.click("Numbers")
    enter(tab, "Eutectic composition", "50")
  }

  expect corners(tab).ends_with("50%, 400 °C")

  tab.click("Sample")
  tab.type("Composition", "30")
  tab.type("Temperature", "500")
  enter(tab, "Mass", "300")
  expect tab.texts(css(".working")) == ["Share of α = (37.5 − 30) ÷ (37.5 − 15) = 33.33%"]
  expect ledger(tab) == [
    "liquid | 200.00 g | 37.50% | 75.00 g",
    "α | 100.00 g | 15.00% | 15.00 g",
    "Total | 300.00 g | 30.00% | 90.00 g",
  ]

  tab.set_frame_rate(4)
  tab.click("Cool it")
  expect steps(tab)[0].starts_with("560 °C | Freezing starts")
  expect steps(tab)[1].starts_with("400 °C | The eutectic freezes")
  expect tab.texts(css(".feature-name")) == ["bend at 560 °C", "pause at 400 °C"]

  tab.click("Questions")
  expect tab.texts(css("#question-6 .prompt"))
    == ["What mass of β is there in 300 g of the 70% B sample at 440 °C?"]
  tab.type("Answer 6", "94")
  tab.click(css("#question-6 button", text: "Check"))
  expect feedback(tab, 6).starts_with("Right: 93.75 g. The tie line runs from 60% to 92% B")

  tab.set_printing(true)
  expect tab.count(css(".asked li")) == 11 and tab.texts(css(".key strong"))[5] == "93.75 g."
}
