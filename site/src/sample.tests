// Placing the sample, and what the Sample tab shows of it.
import test_tabs { BrowserTab, css, open_tab }
import ./helpers {
  click_at, corners, drag, enter, ledger, number, open_plain, path, place_sample, plain_corners,
  point_at, pull, sample_point,
}

with test_tabs

test "a sample in two phases shows its tie line, its lever and its amounts" {
  tab = open_plain()
  place_sample(tab, "21", "500")
  expect tab.texts(css(".readout h2")) == ["L + α"]
  expect ledger(tab) == [
    "liquid | 20.00 g | 45.00% | 9.00 g",
    "α | 80.00 g | 15.00% | 12.00 g",
    "Total | 100.00 g | 21.00% | 21.00 g",
  ]
  expect tab.texts(css(".working")) == ["Share of α = (45 − 21) ÷ (45 − 15) = 80%"]
  expect path(tab, ".tie-line") == "M 124.0 240.0 L 280.0 240.0"

  // The pivot is a fifth of the way along, and the weight that's nearer has twice the side.
  expect path(tab, ".pivot")?.starts_with("M 94.4 ") == true
  expect tab.attribute(css(".tone-a .weight"), "width")?.starts_with("46.5") == true
  expect tab.attribute(css(".tone-liquid .weight"), "width")?.starts_with("23.25") == true
}

test "a sample in one phase has no tie line" {
  tab = open_plain()
  place_sample(tab, "97", "200")
  expect ledger(tab) == ["β | 100.00 g | 97.00% | 97.00 g", "Total | 100.00 g | 97.00% | 97.00 g"]
  expect tab.count(css(".tie-line")) == 0
}

test "lead and tin give the textbook's amounts just above the eutectic" {
  tab = open_tab("/")
  place_sample(tab, "40", "183")
  expect tab.texts(css(".working")) == ["Share of α = (61.9 − 40) ÷ (61.9 − 18.3) = 50.23%"]
}

test "the sample follows the pointer, stays on the diagram, and leaves the lines alone" {
  tab = open_plain()
  drag(tab, (70.0, 900.0), (32.5, 200.0))
  expect sample_point(tab) == "32.5% B, 200 °C"
  expect ledger(tab)[0] == "α | 75.00 g | 12.00% | 9.00 g"
  drag(tab, (70.0, 900.0), (102.0, 1040.0))
  expect sample_point(tab) == "100% B, 1000 °C"
  tab.press_in("Sample point", "shift+left")
  expect sample_point(tab) == "95% B, 1000 °C" and corners(tab) == plain_corners
}

test "a click on the eutectic puts the sample exactly there" {
  tab = open_plain()
  click_at(tab, 60.4, 403.0)
  expect sample_point(tab) == "60% B, 400 °C" and corners(tab) == plain_corners
}

test "the amounts follow a boundary as it moves" {
  tab = open_plain()
  place_sample(tab, "30", "400")
  expect ledger(tab)[0] == "liquid | 25.00 g | 60.00% | 15.00 g"
  drag(tab, (60.0, 400.0), (45.0, 400.0))
  expect ledger(tab)[0] == "liquid | 40.00 g | 45.00% | 18.00 g"
}

// The share of the microscope's picture that the polygons of a path cover.
fn coverage(tab: BrowserTab, selector: Str) -> F64 {
  var area = 0.0
  for polygon in (path(tab, selector) else "").split('Z') {
    corners = polygon.split(' ').list().filter_map(word => word.to_float())
    for i in 0..corners.size by 2 {
      next = (i + 2) % corners.size
      area += (corners[i] * corners[next + 1] - corners[next] * corners[i + 1]) / 2.0
    }
  }

  area / (340.0 * 150.0)
}

test "the grains in the microscope cover their share of the picture" {
  tab = open_plain()
  place_sample(tab, "21", "500")
  expect coverage(tab, ".grains").to_fixed(2) == "0.80"
    and tab.count(css(".microscope .eutectic")) == 0
  expect tab.texts(css("figcaption")) == ["Sketch: grains of α, liquid."]
  place_sample(tab, "78", "100")
  expect coverage(tab, ".grains").to_fixed(2) == "0.60"
    and tab.count(css(".microscope .eutectic")) == 5
  expect tab.texts(css("figcaption")) == ["Sketch: grains of β with specks of α, layered eutectic."]
}

test "each end of a tie line has its own phase's color" {
  tab = open_plain()
  place_sample(tab, "85", "500")
  expect number(tab, css(".tie-end.tone-liquid"), "cx").to_fixed(2) == "462.00"
  expect number(tab, css(".tie-end.tone-b"), "cx").to_fixed(2) == "540.00"
}

test "the layers and specks in the microscope are in proportion, and fill the rest" {
  tab = open_plain()
  place_sample(tab, "40", "200")

  // The tie line runs from 12% to 94%. So 34 parts in 82 of the eutectic are α, which is 2.49 of a
  // pitch of 6. And 8 parts in 82 of the grains are β, which is a square of 2.81 in one of 9.
  expect number(tab, css("#layers-0 .tone-a"), "width").to_fixed(2) == "2.49"
  expect number(tab, css("#grain .tone-b"), "width").to_fixed(2) == "2.81"
  covered = [0, 1, 2, 3, 4].sum(turn => coverage(tab, ".eutectic[fill='url(#layers-{turn})']"))
  expect covered.to_fixed(2) == "1.00"
}

test "the readout says which substance it counts, and what state the sample is in" {
  tab = open_plain()
  place_sample(tab, "48", "900")
  expect tab.texts(css(".ledger th")) == ["Phase", "Mass", "% B", "B in it"]
  expect tab.texts(css(".balance"))[0].starts_with("The phases hold 48 g of B in every 100 g")
  for (percent, celsius, words) in [
    ("48", "900", "All liquid"),
    ("48", "450", "Crystals in a liquid"),
    ("48", "400", "Freezing without cooling"),
    ("48", "300", "Two solids"),
    ("5", "300", "One solid"),
  ] {
    place_sample(tab, percent, celsius)
    expect tab.texts(css(".readout hgroup p")) == [words]
  }

  // The eutectic's pause is over at 0.78, before it has begun to cool again.
  enter(tab, "Composition", "60")
  tab.type("Time", "156")
  expect tab.value("Temperature") == "400.0"
  expect tab.texts(css(".readout hgroup p")) == ["Two solids"]
}

test "a right click on the diagram or the cooling curve leaves the sample alone" {
  tab = open_plain()
  place_sample(tab, "30", "500")
  tab.right_click(css(each("#diagram", "#curve")))
  expect sample_point(tab) == "30% B, 500 °C"
}

test "Escape ends a drag of the sample, and leaves it where it has got to" {
  tab = open_plain()
  place_sample(tab, "30", "500")
  pull(tab, (30.0, 500.0), (70.0, 900.0))
  tab.press("escape")
  point_at(tab, 40.0, 200.0)
  expect sample_point(tab) == "70% B, 900 °C"
  tab.pointer_up()
  expect sample_point(tab) == "70% B, 900 °C"
}
