// The axis only says how much of the diagram is seen.
import test_tabs { BrowserTab, css, open_blank_tab, open_tab }
import ./helpers {
  address_of_written, copied_address, corners, drag, enter, ledger, open_plain, path, place_sample,
  plain_corners, sample_point, second_solid, setting,
}

with test_tabs

fn set_number(tab: BrowserTab, field: Str, text: Str) {
  tab.click("Numbers")
  enter(tab, field, text)
  tab.click("Sample")
}

fn masses(tab: BrowserTab) -> List<Text> {
  rows = tab.texts(css(".ledger td")).chunks(4).map(cells => "{cells[0]} {cells[1]}")
  rows.filter(row => not row.starts_with("Total"))
}

test "lead and tin has the same amounts wherever its axis starts" {
  tab = open_tab("/")
  set_number(tab, "Bottom of the axis", each("0", "100", "-200"))
  place_sample(tab, "15", "100")
  expect masses(tab) == ["α 90.92 g", "β 9.08 g"]
  expect second_solid(tab) == "163.7 °C"
}

test "an axis that starts above the cold limits cuts each solvus off" {
  tab = open_plain()
  set_number(tab, "Bottom of the axis", "200")
  place_sample(tab, "10", "200")
  expect masses(tab) == ["α 100.00 g"] and second_solid(tab) is none
  place_sample(tab, "50", "200")
  expect ledger(tab)[..2] == ["α | 53.66 g | 12.00% | 6.44 g", "β | 46.34 g | 94.00% | 43.56 g"]
  expect corners(tab) == "800 °C | 20% | 12% | 600 °C | 90% | 94% | 60%, 400 °C"
  expect path(tab, "#diagram .solvus.side-a") == "M 150.0 347.0 Q 129.2 400.5 108.4 454.0"
  expect not tab.is_visible("Cold solubility in A")
  set_number(tab, "Bottom of the axis", "0")
  expect corners(tab) == plain_corners and tab.is_visible("Cold solubility in A")
}

test "below the cold limits each solvus runs straight down" {
  tab = open_plain()
  set_number(tab, "Bottom of the axis", "-100")
  place_sample(tab, "10", each("0", "-100"))
  expect second_solid(tab) == "150 °C"
  expect ledger(tab)[..2] == ["α | 93.62 g | 4.00% | 3.74 g", "β | 6.38 g | 98.00% | 6.26 g"]
  expect corners(tab) == plain_corners
  expect path(tab, "#diagram .two-solids")
    == "M 150.0 259.5 Q 108.4 337.3 66.8 415.1 L 66.8 454.0 L 555.6 454.0 L 555.6 415.1 Q 534.8 337.3 514.0 259.5 Z"
}

// A and B with its axis from 200 °C, written with no temperature for the cold limits.
const no_cold_temperature = `{"name_a":"A","name_b":"B","diagram":{"a":{"melts_at":8000,"limit":2000,"cold_limit":400,"liquidus_bow":0,"solidus_bow":0,"solvus_bow":0},"b":{"melts_at":6000,"limit":1000,"cold_limit":200,"liquidus_bow":0,"solidus_bow":0,"solvus_bow":0},"eutectic_share":6000,"eutectic_temperature":4000,"floor":2000,"ceiling":10000}}`

test "a link or saved diagram that gives its cold limits no temperature has them at the bottom of its axis" {
  tab = open_blank_tab()
  if each(true, false) {
    tab.visit(address_of_written(no_cold_temperature))
  } else {
    tab.store(:local, "diagram", no_cold_temperature)
    tab.visit("/")
  }

  enter(tab, "Composition", "10")
  expect second_solid(tab) == "275 °C" and corners(tab) == plain_corners
  set_number(tab, "Bottom of the axis", "0")
  expect second_solid(tab) == "275 °C"
}

const cold_field = "Cold limits' temperature"

fn open_with_warm_limits() -> BrowserTab {
  tab = open_plain()
  set_number(tab, cold_field, "200")
  tab
}

test "the cold limits can be given a temperature above the bottom of the axis" {
  tab = open_with_warm_limits()
  place_sample(tab, "10", "100")
  expect second_solid(tab) == "275 °C" and masses(tab) == ["α 93.62 g", "β 6.38 g"]
  tab.focus("Cold solubility in A")
  expect tab.has_text(css(".hint"), "How much B stays dissolved at 200 °C and below.")
}

test "the cold limits stop a drag of the eutectic, but make way for a typed one" {
  tab = open_with_warm_limits()
  drag(tab, (60.0, 400.0), (60.0, 100.0))
  expect setting(tab, "Eutectic point") == "60% B, 201 °C"
  expect tab.has_text(
    css(".stopped"),
    "The cold limits have to stay at least 1 °C below the eutectic.",
  )
  expect path(tab, ".collision") == "M 46.0 368.4 L 566.0 368.4"
  tab.click("Numbers")
  enter(tab, cold_field, "200.1")
  expect tab.count(css(".complaint")) == 1 and tab.value(cold_field) == "200.0"
  enter(tab, "Eutectic temperature", "100")
  expect corners(tab).ends_with("60%, 100 °C")
  expect tab.value(cold_field) == "50.0" and tab.value("Bottom of the axis") == "0.0"
}

test "a cold limit is dragged by its handle, or by the straight line below that" {
  tab = open_with_warm_limits()
  drag(tab, (4.0, 200.0), (8.0, 200.0))
  drag(tab, (98.0, 100.0), (95.0, 100.0))
  expect corners(tab) == "800 °C | 20% | 8% | 600 °C | 90% | 95% | 60%, 400 °C"
}

fn cold_temperature(tab: BrowserTab) -> Text {
  tab.click("Numbers")
  tab.value(cold_field)
}

test "a link, a reload and Undo all carry the cold limits' temperature" {
  tab = open_with_warm_limits()
  expect cold_temperature(open_tab(copied_address(tab), browser: "student")) == "200.0"
  tab.reload()
  expect cold_temperature(tab) == "200.0"
  enter(tab, "Eutectic temperature", "100")
  tab.click("Undo")
  expect cold_temperature(tab) == "200.0"
}

test "the sample stays on an axis that shrinks" {
  tab = open_plain()
  place_sample(tab, "30", "50")
  tab.click("Numbers")
  enter(tab, "Bottom of the axis", "200")
  expect sample_point(tab) == "30% B, 200 °C"
}
