// The axis only says how much of the diagram is seen.
import test_tabs { BrowserTab, css, open_tab }
import ./helpers { enter, place_sample }

with test_tabs

fn set_number(tab: BrowserTab, field: Str, text: Str) {
  tab.click("Numbers")
  enter(tab, field, text)
  tab.click("Sample")
}

test "lead and tin has the same amounts wherever its axis starts" {
  tab = open_tab("/")
  set_number(tab, "Bottom of the axis", each("0", "100", "-200"))
  place_sample(tab, "15", "100")
  expect masses(tab) == ["α 90.92 g", "β 9.08 g"]
  expect second_solid(tab) == "163.7 °C"
}

fn masses(tab: BrowserTab) -> List<Text> {
  rows = tab.texts(css(".ledger td")).chunks(4).map(cells => "{cells[0]} {cells[1]}")
  rows.filter(row => not row.starts_with("Total"))
}

// The temperature of the step at which the second solid appears, if there's one.
fn second_solid(tab: BrowserTab) -> Text? {
  steps = tab.texts(css(".timeline li button > *")).chunks(3)
  steps.first_where(parts => parts[1] == "A second solid appears").map(parts => parts[0])
}
