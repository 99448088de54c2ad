// Reads back where things are drawn. On the diagram that `open_plain` shows, a composition is at 46
// + 5.2 × its percentage, and a temperature is at 454 − 0.428 × its degrees.
import test_tabs { BrowserTab, css, open_tab }
import ./helpers { number, open_plain, path, place_sample }

with test_tabs

fn center(tab: BrowserTab, circle: Str) -> Text {
  "{number(tab, circle, "cx").to_fixed(1)} {number(tab, circle, "cy").to_fixed(1)}"
}

test "the axes are numbered where their values are" {
  tab = open_plain()
  expect tab.attribute(css("#diagram .tick", text: "400"), "y")?.starts_with("282.") == true
  expect tab.attribute(css("#diagram .tick", text: "50"), "x") == "306"
}

test "the boundaries and regions are drawn through the diagram's points" {
  tab = open_plain()
  expect path(tab, "#diagram .liquidus.side-b") == "M 566.0 197.2 Q 462.0 240.0 358.0 282.8"
  expect path(tab, "#diagram .eutectic-line") == "M 150.0 282.8 L 514.0 282.8"
  expect path(tab, "#diagram .slush-a")
    == "M 46.0 111.6 Q 202.0 197.2 358.0 282.8 L 150.0 282.8 Q 98.0 197.2 46.0 111.6 Z"
}

test "each region's tint fills just what its boundaries enclose" {
  tab = open_plain()
  expect path(tab, "#diagram .region.liquid")
    == "M 46.0 26.0 L 46.0 111.6 Q 202.0 197.2 358.0 282.8 L 358.0 282.8 Q 462.0 240.0 566.0 197.2 L 566.0 26.0 Z"
  expect path(tab, "#diagram .slush-b")
    == "M 566.0 197.2 Q 462.0 240.0 358.0 282.8 L 514.0 282.8 Q 540.0 240.0 566.0 197.2 Z"
  expect path(tab, "#diagram .solid-a")
    == "M 46.0 111.6 Q 98.0 197.2 150.0 282.8 L 150.0 282.8 Q 108.4 368.4 66.8 454.0 L 46.0 454.0 Z"
  expect path(tab, "#diagram .solid-b")
    == "M 566.0 197.2 Q 540.0 240.0 514.0 282.8 L 514.0 282.8 Q 534.8 368.4 555.6 454.0 L 566.0 454.0 Z"
  expect path(tab, "#diagram .two-solids")
    == "M 150.0 282.8 Q 108.4 368.4 66.8 454.0 L 555.6 454.0 Q 534.8 368.4 514.0 282.8 Z"
}

test "the axis has each substance at its own end, and counts the one on the right" {
  tab = open_tab("/")
  expect tab.texts(css("#diagram .axis-title")) == ["% Sn by mass"]
  expect number(tab, css("#diagram .substance", text: "Pb"), "x") == 42.0
  expect number(tab, css("#diagram .substance", text: "Sn"), "x") == 574.0
}

test "each handle and each number is at its own corner" {
  tab = open_plain()
  for (handle, text, x, y) in [
    ("Melting point of A", "800 °C", 46.0, 111.6),
    ("Melting point of B", "600 °C", 566.0, 197.2),
    ("Solubility limit in A", "20%", 150.0, 282.8),
    ("Solubility limit in B", "90%", 514.0, 282.8),
    ("Cold solubility in A", "4%", 66.8, 454.0),
    ("Cold solubility in B", "98%", 555.6, 454.0),
    ("Eutectic point", "60%, 400 °C", 358.0, 282.8),
  ] {
    expect center(tab, handle) == "{x.to_fixed(1)} {y.to_fixed(1)}"
    value = css("#diagram .value", text: text)
    expect (number(tab, value, "x") - x).hypot(number(tab, value, "y") - y) < 20.0
  }
}

test "a name that doesn't fit is joined to a dot in its region" {
  tab = open_tab("/")

  // Tin's β is 1.35% wide at 139 °C, and the dot is halfway across it.
  dot = center(tab, css("#diagram .leader-end"))
  expect dot == "562.5 288.4"
  expect path(tab, "#diagram .leader")?.starts_with("M {dot} L ") == true
  expect number(tab, css("#diagram .region-name", text: "β"), "y").to_fixed(1) == "288.4"
}

test "the sample is at one height on the diagram, its tie line and its curve" {
  tab = open_plain()
  place_sample(tab, "21", "500")
  expect center(tab, "Sample point") == "155.2 240.0"
  expect path(tab, ".isopleth")?.starts_with("M 155.2") == true
  expect center(tab, css(".tie-end.tone-a")) == "124.0 240.0"
  expect center(tab, css(".tie-end.tone-liquid")) == "280.0 240.0"

  // Time runs from 10 to 256. It's now 0.55 × 0.5 + 0.45 × 0.8, and was 0.55 × 0.34 at the bend.
  expect center(tab, css("#curve .sample")) == "166.2 240.0"
  expect center(tab, css(".curve.behind + .guide + .feature")) == "56.0 171.5"
}

test "a pure substance's curve stays level to the end of its pause" {
  tab = open_plain()
  place_sample(tab, "0", "500")

  // The pause starts at 0.55 × 0.2, and lasts 0.45.
  expect path(tab, ".curve.ahead")?.contains(" L 37.1 111.6 L 147.8 111.6 ") == true
}

test "each weight on the lever stands at its own composition" {
  tab = open_plain()
  place_sample(tab, "21", "500")
  expect tab.texts(css(".lever text")) == ["21%", "α", "15%", "L", "45%"]
  expect number(tab, css(".lever .tone-a .weight-name"), "x") == 44.0
  expect number(tab, css(".lever .tone-liquid .weight-name"), "x") == 296.0
}

test "the grains have their own solid's color, and the specks the other's" {
  tab = open_plain()
  place_sample(tab, "78", "100")
  expect number(tab, css("#grain .tone-b"), "width") == 9.0
  expect number(tab, css("#grain .tone-a"), "width") < 3.0
}

test "the worksheet draws the same diagram, and hides the names when the page does" {
  tab = open_plain()

  // There the plot runs from 46 to 666 across, and from 394 up to 26.
  expect path(tab, ".worksheet .eutectic-line") == "M 170.0 246.8 L 604.0 246.8"
  expect tab.count(css(".worksheet .region-name")) == 6
  tab.click("Region names")
  expect tab.count(css(".worksheet .region-name")) == 0
}
