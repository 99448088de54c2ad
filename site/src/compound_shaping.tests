// Changing a diagram that has a compound, by the pointer, the keys and the Numbers tab.
import test_tabs { BrowserTab, css, open_tab, wait }
import ./helpers {
  choose_example, click_at, compound_corners, corners, drag, enter, open_compound, reason, setting,
}
import ./rules/drawn { one_eutectic_examples }

with test_tabs

const peak = "Compound's peak"

test "the peak and both eutectics follow the pointer, and so do their lines" {
  tab = open_compound()
  drag(tab, (60.0, 700.0), (55.0, 750.0))
  drag(tab, (40.0, 500.0), (35.0, 300.0))
  drag(tab, (80.0, 400.0), (75.0, 550.0))
  expect corners(tab).ends_with("γ: 55%, 750 °C | 35%, 300 °C | 75%, 550 °C")
  drag(tab, (55.0, 100.0), (50.0, 150.0))
  drag(tab, (20.0, 300.0), (25.0, 350.0))
  drag(tab, (85.0, 550.0), (80.0, 450.0))
  expect corners(tab).ends_with("γ: 50%, 750 °C | 35%, 350 °C | 75%, 450 °C") and reason(tab) == ""
}

test "each of the four liquidus lines bends by itself" {
  lines = [
    "Liquidus on the A side",
    "Liquidus left of the peak",
    "Liquidus right of the peak",
    "Liquidus on the B side",
  ]

  // Halfway down, a bow of 40 adds a tenth of the width.
  (i, from, to) = each(
    (0, (20.0, 650.0), 24.0),
    (1, (50.0, 600.0), 48.0),
    (2, (70.0, 550.0), 72.0),
    (3, (90.0, 500.0), 88.0),
  )
  tab = open_compound()
  drag(tab, from, (to, from.1))
  for j, line in lines {
    expect setting(tab, line) == if i == j { "bend 40" } else { "bend 0" }
  }

  tab.press_in(lines[i], "right")
  expect setting(tab, lines[i]) == if i % 2 == 0 { "bend 45" } else { "bend 35" }
}

test "a drag stops short of the point that's in its way, and says which that is" {
  tab = open_compound()
  for (handle, from, to, end, words) in [
    (
      peak,
      (60.0, 700.0),
      (95.0, 700.0),
      "79% B, 700 °C",
      "The compound and the right eutectic have to stay at least 1% apart",
    ),
    (
      peak,
      (60.0, 700.0),
      (5.0, 700.0),
      "41% B, 700 °C",
      "The compound and the left eutectic have to stay at least 1% apart",
    ),
    (
      peak,
      (60.0, 700.0),
      (60.0, 100.0),
      "60% B, 501 °C",
      "The left eutectic has to stay at least 1 °C below the melting point of the compound.",
    ),
    (
      peak,
      (60.0, 700.0),
      (60.0, 1030.0),
      "60% B, 999 °C",
      "The melting point of the compound has to stay at least 1 °C below the top",
    ),
    (
      "Left eutectic point",
      (40.0, 500.0),
      (40.0, 900.0),
      "40% B, 699 °C",
      "The left eutectic has to stay at least 1 °C below the melting point of the compound.",
    ),
    (
      "Right eutectic point",
      (80.0, 400.0),
      (80.0, 900.0),
      "80% B, 599 °C",
      "The right eutectic has to stay at least 1 °C below the melting point of B.",
    ),
    (
      "Right eutectic point",
      (80.0, 400.0),
      (99.0, 400.0),
      "94% B, 400 °C",
      "The solubility limit on the B side has to stay at least 1% short of the right eutectic",
    ),
    (
      "Left eutectic point",
      (40.0, 500.0),
      (40.0, -50.0),
      "40% B, 1 °C",
      "The left eutectic has to stay at least 1 °C above the bottom of the axis.",
    ),
  ] {
    drag(tab, from, to)
    expect setting(tab, handle) == end and reason(tab).starts_with("Stopped. {words}")
    expect tab.count(css(".collision")) > 0
    tab.click("Undo")
  }
}

test "the arrow keys move the peak and each eutectic" {
  tab = open_compound()
  tab.press_in(peak, "shift+up")
  tab.press_in(peak, "right")
  tab.press_in("Left eutectic point", "left")
  tab.press_in("Right eutectic point", "down")
  expect corners(tab).ends_with("γ: 60.5%, 710 °C | 39.5%, 500 °C | 80%, 399 °C")
}

test "a handle that has gone with its compound isn't explained any more" {
  tab = open_compound()
  tab.focus(peak)
  expect tab.has_text(css(".hint"), "The compound, γ, freezes here")
  tab.press("ctrl+z")
  expect tab.has_text(css(".hint"), "Drag a handle") and tab.count(css(".toast")) == 0
}

fn open_numbers() -> BrowserTab {
  tab = open_compound()
  tab.click("Numbers")
  tab
}

test "the peak and both eutectics can be typed" {
  tab = open_numbers()
  enter(tab, "Compound composition", "60.51")
  enter(tab, "Melting point of the compound", "1100")
  enter(tab, "Left eutectic composition", "33.33")
  enter(tab, "Left eutectic temperature", "300")
  enter(tab, "Right eutectic composition", "88")
  enter(tab, "Right eutectic temperature", "555.5")
  expect corners(tab).ends_with("γ: 60.51%, 1100 °C | 33.33%, 300 °C | 88%, 555.5 °C")
  expect tab.value("Top of the axis") == "1150.0" and not tab.is_visible("Eutectic temperature")
  choose_example(tab, "A and B")
  expect tab.value("Eutectic temperature") == "400.0" and not tab.is_visible("Compound composition")
}

test "a click puts the sample exactly on the compound, or on its own side's eutectic line" {
  tab = open_numbers()
  enter(tab, "Compound composition", "60.33")
  for (percent, celsius, place) in [
    (60.7, 698.0, "60.33% B, 700 °C"),
    (60.0, 300.0, "60.33% B, 300 °C"),
    (80.3, 403.0, "80% B, 400 °C"),
    (30.0, 503.0, "30% B, 500 °C"),
    (70.0, 503.0, "70% B, 503 °C"),
  ] {
    click_at(tab, percent, celsius)
    expect setting(tab, "Sample point") == place
  }
}

test "each of the examples with one eutectic takes a compound, and Undo gives it back" {
  preset = each(one_eutectic_examples)
  tab = open_tab("/")
  choose_example(tab, preset.label)
  (before, names) = (corners(tab), tab.texts(css("#diagram .substance")))
  tab.click("Numbers")
  tab.click("Add a compound")
  expect tab.is_visible("Remove the compound") and tab.count(css("#diagram .eutectic-line")) == 2
  expect corners(tab).cut_text("γ").0 == before.cut_last('|').0 + "| "
  expect tab.texts(css("#diagram .substance")) == names
  tab.click("Undo")
  expect corners(tab) == before and tab.is_visible("Add a compound")
}

test "removing the compound keeps the melting points and one eutectic, and can be undone" {
  tab = open_numbers()
  enter(tab, "Melting point of the compound", "750")
  tab.click("Remove the compound")
  expect corners(tab) == "800 °C | 10% | 2% | 600 °C | 95% | 99% | 80%, 400 °C"
  expect tab.is_focused("Add a compound") and not tab.is_visible(peak)
  tab.click("Undo")
  expect corners(tab) == compound_corners.replace("700", "750")
}

test "a double click adds a compound, and leaves it there" {
  tab = open_tab("/")
  tab.click("Numbers")
  tab.double_click("Add a compound")
  expect corners(tab).ends_with("γ: 58%, 280 °C | 38%, 183 °C | 78%, 183 °C")
  tab.click("Undo")
  expect corners(tab).ends_with("97.8% | 61.9%, 183 °C")
}

test "a double click removes the compound, and doesn't add another" {
  tab = open_tab("/")
  choose_example(tab, "Magnesium and lead")
  tab.click("Numbers")
  tab.double_click("Remove the compound")
  expect corners(tab).ends_with("99.3% | 97.8%, 249 °C")
  tab.click("Undo")
  expect corners(tab).contains("γ: 81%, 550 °C") and tab.is_visible("Mg₂Pb")
}

test "two presses a second apart add a compound and remove it" {
  tab = open_tab("/")
  tab.click("Numbers")
  is_finger = each(false, true)
  for button in ["Add a compound", "Remove the compound"] {
    if is_finger { tab.tap(button) } else { tab.click(button) }
    wait(1s)
  }

  expect corners(tab).ends_with("97.8% | 38%, 183 °C")
}

test "Enter that's held down adds a compound once, and the button keeps the focus" {
  tab = open_tab("/")
  tab.click("Numbers")
  tab.focus("Add a compound")
  tab.key_down("enter")
  tab.key_repeat("enter")
  tab.key_up("enter")
  expect tab.is_focused("Remove the compound")
  tab.press("ctrl+z")
  expect tab.is_focused("Add a compound")
}

test "nothing breaks when a diagram with a compound is used at random" {
  set_time_limit(120s)
  tab = open_numbers()
  tab.set_frame_rate(4)
  tab.run_random_steps(100)
}
