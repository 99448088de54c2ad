// The steps, the cooling curve, and the controls that play it.
import test_tabs { becomes_true, css, open_tab, wait }
import ./helpers { choose_example, enter, ledger, open_plain, path, place_sample, steps }

with test_tabs

test "a sample that reaches the eutectic has a bend and a pause" {
  tab = open_plain()
  enter(tab, "Composition", "48")
  expect steps(tab) == [
    "480 °C | Freezing starts | Crystals of α form, with 16% B. Their heat slows the cooling.",
    "400 °C | The eutectic freezes | The cooling pauses while the 70% that is liquid turns into 30% α and 40% β.",
    "0 °C | At the end | The solid is 53.19% α and 46.81% β, and 70% of it froze as eutectic.",
  ]
  expect tab.texts(css(".feature-name")) == ["bend at 480 °C", "pause at 400 °C"]

  // The time runs from 10 to 256. The pause starts at 0.55 × 0.6 + 0.45 × 0.3, and lasts 0.45 ×
  // 0.7.
  expect path(tab, ".pause") == "M 124.4 282.8 L 201.9 282.8"
  curve = path(tab, ".curve.ahead") else ""
  expect curve.starts_with("M 10.0 26.0 ") and curve.ends_with(" L 256.0 454.0")
  expect curve.contains(" L 80.4 248.6 ") and curve.contains(" L 124.4 282.8 L 201.9 282.8 ")
}

test "a sample that freezes as one solid has two bends and no pause" {
  tab = open_plain()
  enter(tab, "Composition", "94")
  expect steps(tab) == [
    "570 °C | Freezing starts | Crystals of β form, with 98.5% B. Their heat slows the cooling.",
    "480 °C | Freezing ends | The last liquid goes, leaving only β. The cooling speeds up.",
    "200 °C | A second solid appears | The β is saturated, and α comes out of it. That gives too little heat to show.",
    "0 °C | At the end | The solid is 4.26% α and 95.74% β.",
  ]
  expect tab.texts(css(".feature-name")) == ["bend at 570 °C", "bend at 480 °C"]
  expect tab.count(css(".pause")) == 0
}

test "a pure substance and the eutectic each have only a pause" {
  tab = open_plain()
  enter(tab, "Composition", "0")
  expect tab.texts(css(".feature-name")) == ["pause at 800 °C"]
  enter(tab, "Composition", "60")
  expect tab.texts(css(".feature-name")) == ["pause at 400 °C"]
}

test "cooling goes from the top, through three phases at the pause, to the bottom" {
  tab = open_plain()
  tab.set_frame_rate(12)
  place_sample(tab, "48", "100")
  tab.click("Cool it")
  expect tab.texts(css(".readout h2")) == ["L"]
  expect becomes_true(10s, () => tab.texts(css(".readout h2")) == ["L + α + β"])
  tab.click("Pause")
  amounts = ledger(tab)
  wait(1s)
  expect ledger(tab) == amounts and amounts[3] == "Total | 100.00 g | 48.00% | 48.00 g"
  expect tab.value("Temperature") == "400.0"
  expect tab.texts(css(".timeline [aria-current=step] strong")) == ["The eutectic freezes"]
  tab.click("Go on cooling")
  wait(8s)
  expect tab.value("Temperature") == "0.0" and tab.is_visible("Go on cooling")
}

test "Cool it starts over if it's pressed again, and moving the sample stops it" {
  tab = open_plain()
  tab.set_frame_rate(12)
  tab.click("Cool it")
  wait(8s)
  tab.click("Cool it")
  wait(1s)
  expect tab.texts(css(".readout h2")) == ["L"]
  tab.click(css(".timeline button", showing: "The eutectic freezes"))
  wait(1s)
  expect tab.value("Temperature") == "400.0" and tab.is_visible("Go on cooling")
}

test "the slider and the curve both go to a time" {
  tab = open_plain()
  enter(tab, "Composition", "60")

  // The pause is from 0.33 to 0.78, so it's half over at 0.555.
  tab.type("Time", "111")
  expect ledger(tab)[0] == "liquid | 50.00 g | 60.00% | 30.00 g"
  tab.point_at(css("#curve"), 10.0 + 246.0 * 0.11, 300.0)
  tab.pointer_down()
  tab.pointer_up()
  tab.point_at(css("#curve"), 200.0, 300.0)
  expect ((tab.value("Temperature").to_float() else 0.0) - 800.0).abs() < 8.0
}

test "a kept curve stays while the sample changes, and follows the diagram" {
  tab = open_plain()
  enter(tab, "Composition", "48")
  curve = path(tab, ".curve.ahead")
  tab.click("Keep curve to compare")
  expect tab.is_disabled("Keep curve to compare")
  enter(tab, "Composition", "60")
  tab.click("Keep curve to compare")
  expect path(tab, ".curve.kept-0") == curve
  tab.click("Remove the curve for 48% B")
  tab.press_in("Eutectic point", "shift+up")
  expect tab.count(css(".curve.kept")) == 1
  expect path(tab, ".curve.kept-1") == path(tab, ".curve.ahead")
}

test "the curve is dark as far as the sample has come, and its guides start on the diagram" {
  tab = open_plain()
  place_sample(tab, "50", "500")
  behind = path(tab, ".curve.behind") else ""
  expect behind.starts_with("M 10.0 26.0 ") and behind.ends_with(" L 77.7 240.0")
  expect path(tab, "#diagram .guide + .guide")?.starts_with("M 306 282.") == true
}

test "the slider doesn't stick where a nearly pure sample freezes" {
  tab = open_plain()
  place_sample(tab, "0.01", "800")
  expect tab.value("Time") == "22"
  tab.type("Time", "23")
  expect tab.value("Temperature") == "799.9"
}

test "the steps name a pure substance, and give no composition for its crystals" {
  tab = open_tab("/")
  choose_example(tab, "Bismuth and cadmium")
  enter(tab, "Composition", "100")
  expect steps(tab) == [
    "321.1 °C | It all freezes | Pure Cd freezes at one temperature, so the cooling pauses.",
    "50 °C | At the end | The solid is 100% solid Cd.",
  ]
  enter(tab, "Composition", "20")
  expect steps(tab)[0].ends_with("Crystals of solid Bi form. Their heat slows the cooling.")
}

test "four curves can be kept, each in a color of its own" {
  tab = open_plain()
  for percent in ["10", "30", "50", "70"] {
    enter(tab, "Composition", percent)
    tab.click("Keep curve to compare")
  }

  enter(tab, "Composition", "90")
  expect tab.is_disabled("Keep curve to compare")
  tab.click("Remove the curve for 30% B")
  tab.click("Keep curve to compare")
  expect [0, 1, 2, 3].map(color => tab.count(css(".curve.kept-{color}"))) == [1, 1, 1, 1]
}
