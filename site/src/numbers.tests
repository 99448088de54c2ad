import test_tabs { css, open_tab }
import ./helpers {
  choose_example, corners, enter, open_plain, place_sample, plain_corners, sample_point, setting,
}

with test_tabs

test "a diagram can be typed in, and the axis grows to hold it" {
  tab = open_plain()
  tab.click("Numbers")
  enter(tab, "Left substance", " Au ")
  enter(tab, "Right substance", "Ge")
  enter(tab, "Melting point of Au", "1064.2")
  enter(tab, "Melting point of Ge", "938")
  enter(tab, "Solubility limit in Au", "1.2")
  enter(tab, "Cold solubility in Au", "0.15")
  enter(tab, "Solubility limit in Ge", "100")
  enter(tab, "Eutectic composition", "12.5")
  enter(tab, "Eutectic temperature", "361")
  expect corners(tab) == "1064.2 °C | 1.2% | 0.15% | 938 °C | 12.5%, 361 °C"
  expect tab.value("Top of the axis") == "1114.2"
  expect tab.texts(css("#diagram .region-name")).last() == "α + Ge(s)"
}

test "an illegal value is refused with its reason, and the field goes back" {
  tab = open_plain()
  tab.click("Numbers")
  enter(tab, "Eutectic temperature", "650")
  expect tab.texts(css(".complaint")).join("").ends_with("below the melting point of B.")
  expect tab.value("Eutectic temperature") == "400.0" and corners(tab) == plain_corners
  enter(tab, "Melting point of B", "700")
  expect tab.count(css(".complaint")) == 0
  enter(tab, "Top of the axis", "99999999999")
  expect tab.texts(css(".complaint"))
    == ["Not changed. A temperature has to stay between −273 °C and 4000 °C."]
}

test "a name can't be blank, or the same as the other" {
  tab = open_plain()
  tab.click("Numbers")
  enter(tab, "Left substance", "  ")
  expect tab.texts(css(".complaint")) == ["A name needs 1 to 12 characters."]
  enter(tab, "Left substance", "B")
  expect tab.texts(css(".complaint")) == ["The two substances need different names."]
  expect tab.value("Left substance") == "A"
}

test "the sample stays on an axis that shrinks" {
  tab = open_plain()
  place_sample(tab, "30", "50")
  tab.click("Numbers")
  enter(tab, "Bottom of the axis", "200")
  expect sample_point(tab) == "30% B, 200 °C"
}

test "the lines can be straightened, and the regions' names hidden" {
  tab = open_tab("/")
  tab.click("Numbers")
  tab.click("Straighten the lines")
  expect setting(tab, "Solvus on the Pb side") == "bend 0"
  expect tab.is_disabled("Straighten the lines") and tab.count(css("#diagram .region-name")) == 6
  tab.click("Region names")
  expect tab.count(css("#diagram .region-name")) == 0
}

test "each field shows its own number, with every composition as a share of B" {
  tab = open_plain()
  tab.click("Numbers")
  for (field, value) in [
    ("Melting point of A", "800.0"),
    ("Melting point of B", "600.0"),
    ("Eutectic composition", "60.00"),
    ("Eutectic temperature", "400.0"),
    ("Solubility limit in A", "20.00"),
    ("Solubility limit in B", "90.00"),
    ("Cold solubility in A", "4.00"),
    ("Cold solubility in B", "98.00"),
    ("Cold limits' temperature", "0.0"),
    ("Bottom of the axis", "0.0"),
    ("Top of the axis", "1000.0"),
  ] {
    expect tab.value(css(".numbers input[aria-label=\"{field}\"]")) == value
  }
}

test "a value that crosses nothing, but comes too near, is told how near it may come" {
  (field, value, words) = each(
    ("Eutectic temperature", "599.5", "at least 1 °C below the melting point of B."),
    ("Eutectic composition", "20.7", "at least 1% short of the eutectic"),
    ("Top of the axis", "800.5", "at least 1 °C below the top of the axis."),
    ("Cold limits' temperature", "399.5", "at least 1 °C below the eutectic."),
    ("Bottom of the axis", "399.5", "at least 1 °C above the bottom of the axis."),
  )
  tab = open_plain()
  tab.click("Numbers")
  enter(tab, field, value)
  expect tab.has_text(css(".complaint"), words)
}

test "a complaint about a name goes when another diagram is opened" {
  tab = open_plain()
  tab.click("Numbers")
  enter(tab, "Left substance", "B")
  choose_example(tab, "Silver and copper")
  expect tab.texts(css(".complaint")) == []
}

test "no field's complaint outlasts the diagram that it was about" {
  (pane, field, entry) = each(
    ("Numbers", "Right substance", " "),
    ("Numbers", "Melting point of A", "100"),
    ("Numbers", "Eutectic composition", "5"),
    ("Numbers", "Solubility limit in B", "5"),
    ("Numbers", "Cold solubility in A", "50"),
    ("Numbers", "Cold limits' temperature", "500"),
    ("Numbers", "Top of the axis", "100"),
    ("Sample", "Temperature", "1200"),
  )
  tab = open_plain()
  tab.click(pane)
  enter(tab, field, entry)
  expect tab.count(css(".complaint")) == 1
  if each(true, false) { tab.click("Undo") } else { choose_example(tab, "Silver and copper") }
  expect tab.texts(css(".complaint")) == []
}
