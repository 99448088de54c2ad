// How the number fields on the Sample and Numbers tabs read what's typed.
import random
import test_tabs { BrowserTab, css, open_blank_tab, wait }
import ./helpers { choose_example, corners, enter, ledger, place_sample, plain_corners }

with test_tabs

fn open_in(language: Str, example: Str) -> BrowserTab {
  tab = open_blank_tab()
  tab.set_language(language)
  tab.visit("/")
  choose_example(tab, example)
  tab
}

fn complaint(tab: BrowserTab) -> Text { tab.texts(css(".complaint")).join(" | ") }

test "a molar mass takes two decimals, after a point or a comma" {
  tab = open_in(each("en-US", "de"), "A, B and a compound")
  tab.click("Numbers")
  for entry in ["1,008", "24.305"] {
    enter(tab, "Molar mass of A", entry)
    expect tab.value("Molar mass of A") == "20.00" and tab.is_visible("A₂B")
    expect complaint(tab)
      == "Not changed. A molar mass has to be in plain digits, with up to two decimals and no mark for thousands."
  }

  enter(tab, "Molar mass of A", "40,1")
  expect tab.value("Molar mass of A") == "40.10" and tab.is_visible("AB") and complaint(tab) == ""
}

test "the sample's composition takes two decimals" {
  tab = open_in(each("en-US", "de"), "A and B")
  place_sample(tab, "37,5", "500")
  amounts: List<Text> = ["liquid | 75.00 g | 45.00% | 33.75 g", "α | 25.00 g | 15.00% | 3.75 g"]
  expect ledger(tab)[..2] == amounts
  enter(tab, "Composition", "30.125")
  expect complaint(tab)
    == "Not changed. A composition has to be in plain digits, with up to two decimals and no mark for thousands."
  expect ledger(tab)[..2] == amounts and tab.value("Composition") == "37.50"
}

test "a temperature takes one decimal, and either minus sign" {
  tab = open_in(each("en-US", "de"), "A and B")
  tab.click("Numbers")
  enter(tab, "Melting point of B", "627,5")
  for entry in ["1064.18", "1,064"] {
    enter(tab, "Melting point of A", entry)
    expect corners(tab) == plain_corners.replace("600", "627.5")
    expect tab.value("Melting point of A") == "800.0"
    expect complaint(tab)
      == "Not changed. A temperature has to be in plain digits, with up to one decimal and no mark for thousands."
  }

  for entry in ["−50", "-50"] {
    enter(tab, "Bottom of the axis", "0")
    enter(tab, "Bottom of the axis", entry)
    expect tab.value("Bottom of the axis") == "-50.0"
  }
}

// The name of each field that has a unit, and how many decimals that unit takes.
fn number_fields(tab: BrowserTab) -> List<(Text, Int)> {
  var fields = List<(Text, Int)>()
  for i, unit in tab.texts(css(".panel label .unit")) {
    label = tab.texts(css(".panel label:has(.unit) > :first-child"))[i]
    fields.push((label, if unit == "°C" { 1 } else { 2 }))
  }

  fields
}

test "every number field takes a number exactly, or says what it allows, in any language" {
  set_time_limit(120s)
  tab = open_in(each("en-US", "de", "fr"), "A, B and a compound")
  (pane, count) = each(("Sample", 3), ("Numbers", 17))
  tab.click(pane)
  fields = number_fields(tab)
  expect fields.size == count
  var rng = random.new(1)
  for (label, places) in fields {
    field = css(".panel input[aria-label=\"{label}\"]")
    units = tab.value(field).cut('.').0
    allowed = if places == 1 { "up to one decimal" } else { "up to two decimals" }
    for mark in [".", ","] {
      decimals = List.filled_by(places, _ => "{rng.between(1, 9)}").join("")
      enter(tab, field, "{units}{mark}{decimals}")
      expect tab.value(field) == "{units}.{decimals}" and complaint(tab) == ""
      for entry in ["{units}{mark}{decimals}0", "1{mark}000", "1 000", "{units}e0", "{units}x"] {
        enter(tab, field, entry)
        expect tab.value(field) == "{units}.{decimals}" and complaint(tab).contains(allowed)
      }
    }

    // A number that's only too large isn't told about its decimals, unless with its range.
    enter(tab, field, "9".repeat(40))
    expect ["100%", "1000 °C", "4000 °C", "10000 g", "2000 g/mol"].any(
      limit => complaint(tab).contains(limit)
    )
    enter(tab, field, units)
    expect complaint(tab) == ""
  }
}

test "the reason for refusing a number can be read while the sample cools" {
  (field, entry) = each(
    ("Composition", "30.125"),
    ("Composition", "101"),
    ("Temperature", "500.25"),
    ("Temperature", "1200"),
  )
  tab = open_in("en-US", "A and B")
  tab.set_frame_rate(4)
  tab.click("Cool it")
  enter(tab, field, entry)
  reason = complaint(tab)
  wait(2s)
  expect reason != "" and complaint(tab) == reason and tab.is_visible("Pause")
  tab.press_in("Sample point", "left")
  expect complaint(tab) == ""

  // An entry is also refused when it's left by pressing Cool it.
  tab.type(field, entry)
  tab.click("Cool it")
  wait(2s)
  expect complaint(tab) == reason
}

const composition_refusal = "Not changed. A composition has to be in plain digits, with up to two decimals and no mark for thousands."
const temperature_refusal = "Not changed. A temperature has to be in plain digits, with up to one decimal and no mark for thousands."

const mass_refusal =
  "Not changed. A mass has to be a number from 0.1 to 10000 g, with up to two decimals."

test "the Sample tab shows one message, and the mass's lasts until the next entry" {
  tab = open_in("en-US", "A and B")
  enter(tab, "Mass", "abc")
  for handle in ["Sample point", "Eutectic point"] {
    tab.press_in(handle, "up")
    expect complaint(tab) == mass_refusal
  }

  enter(tab, "Composition", "30.125")
  expect complaint(tab) == composition_refusal
  enter(tab, "Mass", "0")
  expect complaint(tab) == mass_refusal
  enter(tab, "Mass", "250")
  expect complaint(tab) == ""
}

test "each row of the Numbers tab keeps its message until its next entry, or a change to the diagram" {
  tab = open_in("en-US", "A, B and a compound")
  tab.click("Numbers")
  enter(tab, "Left substance", "B")
  enter(tab, "Melting point of A", "800.25")
  enter(tab, "Molar mass of B", "0.5")
  name = "The two substances need different names."
  molar_mass = "Not changed. A molar mass has to be from 1 to 2000 g/mol, or left empty."
  expect complaint(tab) == "{name} | {temperature_refusal} | {molar_mass}"
  tab.press_in("Sample point", "up")
  expect complaint(tab) == "{name} | {temperature_refusal} | {molar_mass}"
  enter(tab, "Melting point of B", "600")
  expect complaint(tab) == "{name} | {molar_mass}"
  enter(tab, "Top of the axis", "1100")
  expect complaint(tab) == ""
}

test "a message doesn't come back with its tab, or with its diagram" {
  (pane, field) = each(("Sample", "Temperature"), ("Numbers", "Melting point of A"))
  tab = open_in("en-US", "A and B")
  tab.click(pane)
  for clicks in [["Questions", pane], ["Undo", "Redo"]] {
    enter(tab, field, "abc")
    expect complaint(tab) == temperature_refusal
    for button in clicks { tab.click(button) }
    expect complaint(tab) == ""
  }
}

test "a temperature can't have a plus sign or a unit, though a reply can" {
  tab = open_in("en-US", "A and B")
  enter(tab, "Temperature", each("+475", "475 °C"))
  expect complaint(tab) == temperature_refusal
  tab.click("Questions")
  enter(tab, "Answer 2", "+475.125 °C")
  expect tab.has_text(css("#question-2 .solution"), "Right: 475 °C.")
}
