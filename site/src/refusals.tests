// What the Sample and Numbers tabs refuse, what they say, and for how long.
import random
import test_tabs { BrowserTab, css, open_blank_tab, open_tab, wait }
import ./helpers {
  choose_example, compound_corners, corners, enter, ledger, molar_masses, open_compound, open_plain,
  place_sample, plain_corners,
}

with test_tabs

fn open_in(language: Str, example: Str) -> BrowserTab {
  tab = open_blank_tab()
  tab.set_language(language)
  tab.visit("/")
  choose_example(tab, example)
  tab
}

fn complaint(tab: BrowserTab) -> Text { tab.texts(css(".complaint")).join(" | ") }

const composition_refusal = "Not changed. A composition has to be in plain digits, with up to two decimals and no mark for thousands."
const temperature_refusal = "Not changed. A temperature has to be in plain digits, with up to one decimal and no mark for thousands."

const mass_refusal =
  "Not changed. A mass has to be a number from 0.1 to 10000 g, with up to two decimals."

// How a number is read.

test "a molar mass takes two decimals, after a point or a comma" {
  tab = open_in(each("en-US", "de"), "A, B and a compound")
  tab.click("Numbers")
  for entry in ["1,008", "24.305"] {
    enter(tab, "Molar mass of A", entry)
    expect tab.value("Molar mass of A") == "20.00" and tab.is_visible("A₂B")
    expect complaint(tab)
      == "Not changed. A molar mass has to be in plain digits, with up to two decimals and no mark for thousands."
  }

  enter(tab, "Molar mass of A", "40,1")
  expect tab.value("Molar mass of A") == "40.10" and tab.is_visible("AB") and complaint(tab) == ""
}

test "the sample's composition takes two decimals" {
  tab = open_in(each("en-US", "de"), "A and B")
  place_sample(tab, "37,5", "500")
  amounts: List<Text> = ["liquid | 75.00 g | 45.00% | 33.75 g", "α | 25.00 g | 15.00% | 3.75 g"]
  expect ledger(tab)[..2] == amounts
  enter(tab, "Composition", "30.125")
  expect complaint(tab) == composition_refusal
  expect ledger(tab)[..2] == amounts and tab.value("Composition") == "37.50"
}

test "a temperature takes one decimal, and either minus sign" {
  tab = open_in(each("en-US", "de"), "A and B")
  tab.click("Numbers")
  enter(tab, "Melting point of B", "627,5")
  for entry in ["1064.18", "1,064"] {
    enter(tab, "Melting point of A", entry)
    expect corners(tab) == plain_corners.replace("600", "627.5")
    expect tab.value("Melting point of A") == "800.0"
    expect complaint(tab) == temperature_refusal
  }

  for entry in ["−50", "-50"] {
    enter(tab, "Bottom of the axis", "0")
    enter(tab, "Bottom of the axis", entry)
    expect tab.value("Bottom of the axis") == "-50.0"
  }
}

// The name of each field that has a unit, and how many decimals that unit takes.
fn number_fields(tab: BrowserTab) -> List<(Text, Int)> {
  var fields = List<(Text, Int)>()
  for i, unit in tab.texts(css(".panel label .unit")) {
    label = tab.texts(css(".panel label:has(.unit) > :first-child"))[i]
    fields.push((label, if unit == "°C" { 1 } else { 2 }))
  }

  fields
}

test "every number field takes a number exactly, or says what it allows, in any language" {
  set_time_limit(120s)
  tab = open_in(each("en-US", "de", "fr"), "A, B and a compound")
  (pane, count) = each(("Sample", 3), ("Numbers", 17))
  tab.click(pane)
  fields = number_fields(tab)
  expect fields.size == count
  var rng = random.new(1)
  for (label, places) in fields {
    field = css(".panel input[aria-label=\"{label}\"]")
    units = tab.value(field).cut('.').0
    allowed = if places == 1 { "up to one decimal" } else { "up to two decimals" }
    for mark in [".", ","] {
      decimals = List.filled_by(places, _ => "{rng.between(1, 9)}").join("")
      enter(tab, field, "{units}{mark}{decimals}")
      expect tab.value(field) == "{units}.{decimals}" and complaint(tab) == ""
      for entry in ["{units}{mark}{decimals}0", "1{mark}000", "1 000", "{units}e0", "{units}x"] {
        enter(tab, field, entry)
        expect tab.value(field) == "{units}.{decimals}" and complaint(tab).contains(allowed)
      }
    }

    // A number that's only too large isn't told about its decimals, unless with its range.
    enter(tab, field, "9".repeat(40))
    expect ["100%", "1000 °C", "4000 °C", "10000 g", "2000 g/mol"].any(
      limit => complaint(tab).contains(limit)
    )
    enter(tab, field, units)
    expect complaint(tab) == ""
  }
}

test "a temperature can't have a plus sign or a unit, though a reply can" {
  tab = open_plain()
  enter(tab, "Temperature", each("+475", "475 °C"))
  expect complaint(tab) == temperature_refusal
  tab.click("Questions")
  enter(tab, "Answer 2", "+475.125 °C")
  expect tab.has_text(css("#question-2 .solution"), "Right: 475 °C.")
}

// Values that are read, but not allowed.

test "a sample that's off the diagram is refused" {
  tab = open_plain()
  place_sample(tab, "30", "1200")
  expect tab.texts(css(".complaint")) == ["This diagram runs from 0 °C to 1000 °C."]
  enter(tab, "Composition", "101")
  expect tab.texts(css(".complaint")) == ["A composition is between 0% and 100%."]
  expect tab.value("Composition") == "30.00"
  tab.press_in("Sample point", "up")
  expect tab.count(css(".complaint")) == 0
}

test "a mass is from 0.1 to 10000 g, and anything else is refused with what's allowed" {
  tab = open_plain()
  place_sample(tab, "40", "900")
  enter(tab, "Mass", "0.1")
  expect ledger(tab)[0] == "liquid | 0.10 g | 40.00% | 0.04 g"
  for entry in ["0", "−5", "-5", "0.09", "10000.01", "1.234", "abc", "", "10,000"] {
    enter(tab, "Mass", "10000.00")
    expect tab.count(css(".complaint")) == 0
    enter(tab, "Mass", entry)
    expect tab.texts(css(".complaint")) == [mass_refusal] and tab.value("Mass") == "10000"
    expect ledger(tab)
      == ["liquid | 10000.00 g | 40.00% | 4000.00 g", "Total | 10000.00 g | 40.00% | 4000.00 g"]
  }

  enter(tab, "Composition", "50")
  expect tab.count(css(".complaint")) == 0
}

test "an illegal value is refused with its reason, and the field goes back" {
  tab = open_plain()
  tab.click("Numbers")
  enter(tab, "Eutectic temperature", "650")
  expect tab.texts(css(".complaint")).join("").ends_with("below the melting point of B.")
  expect tab.value("Eutectic temperature") == "400.0" and corners(tab) == plain_corners
  enter(tab, "Melting point of B", "700")
  expect tab.count(css(".complaint")) == 0
  enter(tab, "Top of the axis", "99999999999")
  expect tab.texts(css(".complaint"))
    == ["Not changed. A temperature has to stay between −273 °C and 4000 °C."]
}

test "a value that crosses nothing, but comes too near, is told how near it may come" {
  (field, value, words) = each(
    ("Eutectic temperature", "599.5", "at least 1 °C below the melting point of B."),
    ("Eutectic composition", "20.7", "at least 1% short of the eutectic"),
    ("Top of the axis", "800.5", "at least 1 °C below the top of the axis."),
    ("Cold limits' temperature", "399.5", "at least 1 °C below the eutectic."),
    ("Bottom of the axis", "399.5", "at least 1 °C above the bottom of the axis."),
  )
  tab = open_plain()
  tab.click("Numbers")
  enter(tab, field, value)
  expect tab.has_text(css(".complaint"), words)
}

test "a name can't be blank, or the same as the other" {
  tab = open_plain()
  tab.click("Numbers")
  enter(tab, "Left substance", "  ")
  expect tab.texts(css(".complaint")) == ["A name needs 1 to 12 characters."]
  enter(tab, "Left substance", "B")
  expect tab.texts(css(".complaint")) == ["The two substances need different names."]
  expect tab.value("Left substance") == "A"
}

test "a typed value is refused because of the point that's in its way" {
  (field, value, words) = each(
    ("Cold limits' temperature", "450", "at least 1 °C below the right eutectic."),
    ("Bottom of the axis", "450", "The right eutectic has to stay at least 1 °C above"),
    ("Compound composition", "79.01", "The compound and the right eutectic"),
    ("Left eutectic composition", "70", "The compound and the left eutectic"),
    ("Solubility limit in A", "39.5", "1% short of the left eutectic"),
    (
      "Melting point of A",
      "500.5",
      "The left eutectic has to stay at least 1 °C below the melting point of A.",
    ),
  )
  tab = open_compound()
  tab.click("Numbers")
  enter(tab, field, value)
  expect tab.has_text(css(".complaint"), words) and corners(tab) == compound_corners
}

test "if the limits leave no room for a compound, the page says so" {
  tab = open_tab("/")
  choose_example(tab, "A and B")
  tab.click("Numbers")
  enter(tab, "Solubility limit in A", "58.5")
  enter(tab, "Solubility limit in B", "62")
  tab.click("Add a compound")
  expect tab.has_text(
    css(".complaint"),
    "no room. The two solubility limits have to be at least 4% apart",
  )
  enter(tab, "Solubility limit in B", "62.5")
  expect tab.count(css(".complaint")) == 0
  tab.click("Add a compound")
  expect corners(tab).ends_with("γ: 60.5%, 700 °C | 59.5%, 400 °C | 61.5%, 400 °C")
}

test "a molar mass is from 1 to 2000 g/mol" {
  tab = open_compound()
  tab.click("Numbers")
  for entry in ["0", "0.99", "2000.01", "-20", "99999999999"] {
    enter(tab, "Molar mass of B", entry)
    expect tab.has_text(css(".complaint"), "from 1 to 2000 g/mol")
      and molar_masses(tab) == ["20.00", "60.00"]
  }

  enter(tab, "Molar mass of A", "1.00")
  enter(tab, "Molar mass of B", "2000.00")
  expect tab.count(css(".complaint")) == 0 and molar_masses(tab) == ["1.00", "2000.00"]
}

// How long a message lasts.

test "the Sample tab shows one message, and the mass's lasts until the next entry" {
  tab = open_plain()
  enter(tab, "Mass", "abc")
  for handle in ["Sample point", "Eutectic point"] {
    tab.press_in(handle, "up")
    expect complaint(tab) == mass_refusal
  }

  enter(tab, "Composition", "30.125")
  expect complaint(tab) == composition_refusal
  enter(tab, "Mass", "0")
  expect complaint(tab) == mass_refusal
  enter(tab, "Mass", "250")
  expect complaint(tab) == ""
}

test "each row of the Numbers tab keeps its message until its next entry, or a change to the diagram" {
  tab = open_compound()
  tab.click("Numbers")
  enter(tab, "Left substance", "B")
  enter(tab, "Melting point of A", "800.25")
  enter(tab, "Molar mass of B", "0.5")
  name = "The two substances need different names."
  molar_mass = "Not changed. A molar mass has to be from 1 to 2000 g/mol, or left empty."
  expect complaint(tab) == "{name} | {temperature_refusal} | {molar_mass}"
  tab.press_in("Sample point", "up")
  expect complaint(tab) == "{name} | {temperature_refusal} | {molar_mass}"
  enter(tab, "Melting point of B", "600")
  expect complaint(tab) == "{name} | {molar_mass}"
  enter(tab, "Top of the axis", "1100")
  expect complaint(tab) == ""
}

test "the reason for refusing a number can be read while the sample cools" {
  (field, entry) = each(
    ("Composition", "30.125"),
    ("Composition", "101"),
    ("Temperature", "500.25"),
    ("Temperature", "1200"),
  )
  tab = open_plain()
  tab.set_frame_rate(4)
  tab.click("Cool it")
  enter(tab, field, entry)
  reason = complaint(tab)
  wait(2s)
  expect reason != "" and complaint(tab) == reason and tab.is_visible("Pause")
  tab.press_in("Sample point", "left")
  expect complaint(tab) == ""

  // An entry is also refused when it's left by pressing Cool it.
  tab.type(field, entry)
  tab.click("Cool it")
  wait(2s)
  expect complaint(tab) == reason
}

test "a mass can be typed or refused while the sample cools, and lasts to the end" {
  tab = open_plain()
  tab.set_frame_rate(4)
  enter(tab, "Composition", "51")
  tab.click("Cool it")
  wait(2s)
  enter(tab, "Mass", "12,8")
  enter(tab, "Mass", "abc")
  wait(2s)
  expect tab.texts(css(".complaint")) == [mass_refusal]
  wait(40s)
  expect ledger(tab) == [
    "α | 6.40 g | 4.00% | 0.26 g",
    "β | 6.40 g | 98.00% | 6.27 g",
    "Total | 12.80 g | 51.00% | 6.53 g",
  ]
}

test "a complaint about a name goes when another diagram is opened" {
  tab = open_plain()
  tab.click("Numbers")
  enter(tab, "Left substance", "B")
  choose_example(tab, "Silver and copper")
  expect tab.texts(css(".complaint")) == []
}

test "no field's complaint outlasts the diagram that it was about" {
  (pane, field, entry) = each(
    ("Numbers", "Right substance", " "),
    ("Numbers", "Melting point of A", "100"),
    ("Numbers", "Eutectic composition", "5"),
    ("Numbers", "Solubility limit in B", "5"),
    ("Numbers", "Cold solubility in A", "50"),
    ("Numbers", "Cold limits' temperature", "500"),
    ("Numbers", "Top of the axis", "100"),
    ("Sample", "Temperature", "1200"),
  )
  tab = open_plain()
  tab.click(pane)
  enter(tab, field, entry)
  expect tab.count(css(".complaint")) == 1
  if each(true, false) { tab.click("Undo") } else { choose_example(tab, "Silver and copper") }
  expect tab.texts(css(".complaint")) == []
}

test "a message doesn't come back with its tab, or with its diagram" {
  (pane, field) = each(("Sample", "Temperature"), ("Numbers", "Melting point of A"))
  tab = open_plain()
  tab.click(pane)
  for clicks in [["Questions", pane], ["Undo", "Redo"]] {
    enter(tab, field, "abc")
    expect complaint(tab) == temperature_refusal
    for button in clicks { tab.click(button) }
    expect complaint(tab) == ""
  }
}
