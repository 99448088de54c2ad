// How the number fields on the Sample and Numbers tabs read what's typed.
import test_tabs { BrowserTab, css, open_blank_tab }
import ./helpers { choose_example, corners, enter, ledger, place_sample, plain_corners }

with test_tabs

fn open_in(language: Str, example: Str) -> BrowserTab {
  tab = open_blank_tab()
  tab.set_language(language)
  tab.visit("/")
  choose_example(tab, example)
  tab
}

fn complaint(tab: BrowserTab) -> Text { tab.texts(css(".complaint")).join(" | ") }

test "a molar mass takes two decimals, after a point or a comma" {
  tab = open_in(each("en-US", "de"), "A, B and a compound")
  tab.click("Numbers")
  for entry in ["1,008", "24.305"] {
    enter(tab, "Molar mass of A", entry)
    expect tab.value("Molar mass of A") == "20.00" and tab.is_visible("A₂B")
    expect complaint(tab)
      == "Not changed. A molar mass has to be a number with up to two decimals, and no mark for thousands."
  }

  enter(tab, "Molar mass of A", "40,1")
  expect tab.value("Molar mass of A") == "40.10" and tab.is_visible("AB") and complaint(tab) == ""
}

test "the sample's composition takes two decimals" {
  tab = open_in(each("en-US", "de"), "A and B")
  place_sample(tab, "37,5", "500")
  amounts: List<Text> = ["liquid | 75.00 g | 45.00% | 33.75 g", "α | 25.00 g | 15.00% | 3.75 g"]
  expect ledger(tab)[..2] == amounts
  enter(tab, "Composition", "30.125")
  expect complaint(tab) == "Not changed. A composition has to be a number with up to two decimals."
  expect ledger(tab)[..2] == amounts and tab.value("Composition") == "37.50"
}

test "a temperature takes one decimal, and either minus sign" {
  tab = open_in(each("en-US", "de"), "A and B")
  tab.click("Numbers")
  enter(tab, "Melting point of B", "627,5")
  for entry in ["1064.18", "1,064"] {
    enter(tab, "Melting point of A", entry)
    expect corners(tab) == plain_corners.replace("600", "627.5")
    expect tab.value("Melting point of A") == "800.0"
    expect complaint(tab)
      == "Not changed. A temperature has to be a number with up to one decimal, and no mark for thousands."
  }

  for entry in ["−50", "-50"] {
    enter(tab, "Bottom of the axis", "0")
    enter(tab, "Bottom of the axis", entry)
    expect tab.value("Bottom of the axis") == "-50.0"
  }
}
