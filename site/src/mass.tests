// The sample's mass, and the table that's given for it.
import test_tabs { BrowserTab, css, open_tab }
import ./helpers {
  choose_example, copied_address, corners, drag, enter, ledger, open_plain, path, place_sample,
  plain_corners, steps,
}
import ./rules/systems { Preset }

with test_tabs

fn working(tab: BrowserTab) -> Text { tab.texts(css(".working")).join("") }

test "the table, its name and its sentence are for the mass that's typed" {
  tab = open_plain()
  expect tab.value("Mass") == "100" and tab.is_visible("Amounts in 100 g of the sample")
  place_sample(tab, "30", "500")
  enter(tab, "Mass", "250")
  expect ledger(tab) == [
    "liquid | 125.00 g | 45.00% | 56.25 g",
    "α | 125.00 g | 15.00% | 18.75 g",
    "Total | 250.00 g | 30.00% | 75.00 g",
  ]
  expect tab.is_visible("Amounts in 250 g of the sample")
  expect tab.texts(css(".balance"))
    == ["The phases hold 75 g of B in 250 g, just as the whole sample does."]
  expect working(tab).ends_with("= 50%")
}

test "the mass stays when the sample is moved, and the steps stay in percentages" {
  tab = open_plain()
  enter(tab, "Mass", "12.8")
  place_sample(tab, "30", "400")
  expect ledger(tab) == [
    "liquid | 3.20 g | 60.00% | 1.92 g",
    "α | 9.60 g | 20.00% | 1.92 g",
    "Total | 12.80 g | 30.00% | 3.84 g",
  ]
  expect steps(tab)[1].contains("the 25% that is liquid")
  drag(tab, (70.0, 900.0), (32.5, 200.0))
  expect ledger(tab).last() == "Total | 12.80 g | 32.50% | 4.16 g"
}

test "the mass stays when the diagram is replaced" {
  tab = open_plain()
  enter(tab, "Mass", "450")
  choose_example(tab, "A, B and a compound")
  place_sample(tab, "20", "575")
  expect ledger(tab) == [
    "liquid | 250.00 g | 30.00% | 75.00 g",
    "α | 200.00 g | 7.50% | 15.00 g",
    "Total | 450.00 g | 20.00% | 90.00 g",
  ]
  expect working(tab).ends_with("= 44.44%")
}

test "the total has the sample's own composition, however its B was rounded" {
  tab = open_plain()
  place_sample(tab, "33.33", "900")
  enter(tab, "Mass", "0.1")
  expect ledger(tab).last() == "Total | 0.10 g | 33.33% | 0.03 g"
  expect tab.texts(css(".balance"))[0].starts_with("The phases hold 0.03 g of B in 0.1 g,")
}

test "the mass isn't undone, put in a link or saved" {
  tab = open_plain()
  tab.click("Numbers")
  enter(tab, "Melting point of A", "900")
  expect corners(tab).starts_with("900 °C")
  tab.click("Sample")
  enter(tab, "Mass", "250")
  tab.click("Undo")
  expect corners(tab) == plain_corners and tab.value("Mass") == "250"
  student = open_tab(copied_address(tab), browser: "student")
  expect corners(student) == plain_corners and student.value("Mass") == "100"
  tab.reload()
  expect corners(tab) == plain_corners and tab.value("Mass") == "100"
}

// All that the page shows of the sample and the questions, but for the table's masses.
fn all_but_masses(tab: BrowserTab) -> List<Text?> {
  shown = tab.texts(css(".stage, .readout hgroup, .microscope, .lever, .working"))
    + tab.texts(css(".ledger td:nth-child(odd)"))
  drawn = [".curve.ahead", ".tie-line", ".grains"].map(it => path(tab, it))
  weight = tab.attribute(css(".tone-liquid .weight"), "width")
  tab.click("Questions")
  asked = tab.texts(css(".question"))
  tab.click("Sample")
  (shown + asked).map(text => some(text)) + drawn + [weight]
}

test "the mass changes nothing but the table's masses" {
  tab = open_tab("/")
  before = all_but_masses(tab)
  enter(tab, "Mass", each("0.1", "10000"))
  expect all_but_masses(tab) == before
}

test "the widest figures fit, on a phone too" {
  set_time_limit(120s)
  tab = open_plain()
  name = each("B", "C₁₀H₈", "MMMMMMMMMMMM")
  tab.click("Numbers")
  enter(tab, "Right substance", name)
  tab.click("Sample")
  for (percent, mass) in [("40", "10000"), ("100.00", "10000"), ("99.99", "9999.99")] {
    place_sample(tab, percent, "1000.0")
    enter(tab, "Mass", mass)
    for width in [360, 390, 1280] {
      tab.resize(width, 800)
      for target in ["Composition", "Temperature", "Mass", css(".ledger"), css("html")] {
        expect not tab.overflows_horizontally(target)
      }

      (table, panel) = (tab.bounding_box(css(".ledger table")), tab.bounding_box(css(".readout")))
      expect table.x + table.width <= panel.x + panel.width
    }
  }
}

test "on every example, the mass is beside the composition" {
  set_time_limit(120s)
  tab = open_tab("/")
  tab.resize(each(390, 1400), 800)
  for preset in Preset.all {
    choose_example(tab, preset.label)
    expect tab.bounding_box("Mass").y == tab.bounding_box("Composition").y
  }
}
