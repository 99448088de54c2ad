// A diagram with a compound, as the page draws it and cools samples through it.
import test_tabs { css, open_tab }
import ./helpers {
  choose_example, compound_corners, corners, enter, ledger, open_compound, path, place_sample,
  steps,
}

with test_tabs

test "the compound is an upright line under a peak, with a eutectic line on each side" {
  tab = open_compound()
  expect corners(tab) == compound_corners
  expect tab.texts(css("#diagram .region-name"))
    == ["L", "L + α", "L + γ", "L + γ", "L + β", "α", "β", "α + γ", "γ + β"]

  // A composition is at 46 + 5.2 × its percentage, and a temperature at 454 − 0.428 × its degrees.
  expect path(tab, "#diagram .compound-line") == "M 358.0 154.4 L 358.0 454.0"
  expect path(tab, "#diagram .compound-line + .eutectic-line") == "M 98.0 240.0 L 358.0 240.0"
  expect path(tab, "#diagram .eutectic-line + .eutectic-line") == "M 358.0 282.8 L 540.0 282.8"
  expect path(tab, "#diagram .liquidus.side-left_of_peak")
    == "M 358.0 154.4 Q 306.0 197.2 254.0 240.0"
  expect path(tab, "#diagram .liquidus.side-right_of_peak")
    == "M 358.0 154.4 Q 410.0 218.6 462.0 282.8"
  expect path(tab, "#diagram .right-solids")
    == "M 358.0 282.8 Q 358.0 368.4 358.0 454.0 L 560.8 454.0 Q 550.4 368.4 540.0 282.8 Z"
}

test "20% B cools through the left side" {
  tab = open_compound()
  place_sample(tab, "20", "575")
  expect ledger(tab)[..2] == ["liquid | 55.56 g | 30.00% | 16.67 g", "α | 44.44 g | 7.50% | 3.33 g"]
  expect steps(tab) == [
    "650 °C | Freezing starts | Crystals of α form, with 5% B. Their heat slows the cooling.",
    "500 °C | The left eutectic freezes | The cooling pauses while the 33.33% that is liquid turns into 13.33% α and 20% γ.",
    "0 °C | At the end | The solid is 68.97% α and 31.03% γ, and 33.33% of it froze as eutectic.",
  ]
  place_sample(tab, "20", "250")
  expect ledger(tab)[..2] == ["α | 74.07 g | 6.00% | 4.44 g", "γ | 25.93 g | 60.00% | 15.56 g"]
  expect tab.texts(css(".working")) == ["Share of α = (60 − 20) ÷ (60 − 6) = 74.07%"]
  expect tab.texts(css("figcaption")) == ["Sketch: grains of α with specks of γ, layered eutectic."]
}

test "70% B cools through the right side, wherever the left eutectic is" {
  tab = open_compound()
  tab.click("Numbers")
  enter(tab, "Left eutectic temperature", each("500", "300"))
  expect tab.count(css(".complaint")) == 0
  tab.click("Sample")
  place_sample(tab, "70", "475")
  expect ledger(tab)[..2]
    == ["liquid | 66.67 g | 75.00% | 50.00 g", "γ | 33.33 g | 60.00% | 20.00 g"]
  expect tab.texts(css(".feature-name")) == ["bend at 550 °C", "pause at 400 °C"]
  expect steps(tab)[..2] == [
    "550 °C | Freezing starts | Crystals of γ form, with 60% B. Their heat slows the cooling.",
    "400 °C | The right eutectic freezes | The cooling pauses while the 50% that is liquid turns into 21.43% γ and 28.57% β.",
  ]
  place_sample(tab, "70", "200")
  expect ledger(tab)[..2] == ["γ | 72.97 g | 60.00% | 43.78 g", "β | 27.03 g | 97.00% | 26.22 g"]
  expect tab.texts(css("figcaption")) == ["Sketch: grains of γ, layered eutectic."]
  expect ["compound", "b", "a"].map(tone => tab.count(css("#layers-0 .tone-{tone}"))) == [1, 1, 0]
}

test "at one temperature, one side of the compound is solid and the other isn't" {
  (percent, region) = each(("59", "α + γ"), ("61", "L + γ"))
  tab = open_compound()
  place_sample(tab, percent, "450")
  expect tab.texts(css(".readout h2")) == [region]
}

test "the compound's own composition pauses at the peak, and is then all γ" {
  tab = open_compound()
  place_sample(tab, "60", "300")
  expect ledger(tab)[0] == "γ | 100.00 g | 60.00% | 60.00 g"
  expect steps(tab) == [
    "700 °C | It all freezes | The compound, γ, freezes at one temperature like a pure substance, so the cooling pauses.",
    "0 °C | At the end | The solid is 100% γ.",
  ]

  // The pause is from 0.165 to 0.615, so it's half over at 0.39.
  tab.type("Time", "78")
  expect ledger(tab)[..2]
    == ["liquid | 50.00 g | 60.00% | 30.00 g", "γ | 50.00 g | 60.00% | 30.00 g"]
  enter(tab, "Composition", "59.99")
  expect tab.texts(css(".feature-name")) == ["bend at 699.9 °C", "pause at 500 °C"]
  expect steps(tab)[1].contains("the 0.05% that is liquid")
}

test "magnesium and lead give the textbook's amounts at both eutectics" {
  tab = open_tab("/")
  choose_example(tab, "Magnesium and lead")
  expect corners(tab)
    == "650 °C | 41.7% | 2% | 327.5 °C | 99.3% | γ: 81%, 550 °C | 66.8%, 466 °C | 97.8%, 249 °C"
  place_sample(tab, "50", "466")
  expect ledger(tab)[0].starts_with("liquid | 33.07 g")

  // There was 66.93 g of α already, so the pause ends with 78.88 g.
  expect steps(tab)[1].ends_with("turns into 11.95% α and 21.12% γ.")
  enter(tab, "Composition", "90")
  expect steps(tab)[1]
    .starts_with("249 °C | The right eutectic freezes | The cooling pauses while the 53.57% that")
}
