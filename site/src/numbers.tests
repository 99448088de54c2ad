// The values that the Numbers tab shows and takes. Those that it doesn't are in refusals.tests.
import test_tabs { css, open_tab }
import ./helpers { corners, enter, open_plain, setting }

with test_tabs

test "a diagram can be typed in, and the axis grows to hold it" {
  tab = open_plain()
  tab.click("Numbers")
  enter(tab, "Left substance", " Au ")
  enter(tab, "Right substance", "Ge")
  enter(tab, "Melting point of Au", "1064.2")
  enter(tab, "Melting point of Ge", "938")
  enter(tab, "Solubility limit in Au", "1.2")
  enter(tab, "Cold solubility in Au", "0.15")
  enter(tab, "Solubility limit in Ge", "100")
  enter(tab, "Eutectic composition", "12.5")
  enter(tab, "Eutectic temperature", "361")
  expect corners(tab) == "1064.2 °C | 1.2% | 0.15% | 938 °C | 12.5%, 361 °C"
  expect tab.value("Top of the axis") == "1114.2"
  expect tab.texts(css("#diagram .region-name")).last() == "α + Ge(s)"
}

test "the lines can be straightened, and the regions' names hidden" {
  tab = open_tab("/")
  tab.click("Numbers")
  tab.click("Straighten the lines")
  expect setting(tab, "Solvus on the Pb side") == "bend 0"
  expect tab.is_disabled("Straighten the lines") and tab.count(css("#diagram .region-name")) == 6
  tab.click("Region names")
  expect tab.count(css("#diagram .region-name")) == 0
}

test "each field shows its own number, with every composition as a share of B" {
  tab = open_plain()
  tab.click("Numbers")
  for (field, value) in [
    ("Melting point of A", "800.0"),
    ("Melting point of B", "600.0"),
    ("Eutectic composition", "60.00"),
    ("Eutectic temperature", "400.0"),
    ("Solubility limit in A", "20.00"),
    ("Solubility limit in B", "90.00"),
    ("Cold solubility in A", "4.00"),
    ("Cold solubility in B", "98.00"),
    ("Cold limits' temperature", "0.0"),
    ("Bottom of the axis", "0.0"),
    ("Top of the axis", "1000.0"),
  ] {
    expect tab.value(css(".numbers input[aria-label=\"{field}\"]")) == value
  }
}
