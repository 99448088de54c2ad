// The molar masses, and the formula that they give.
import test_tabs { BrowserTab, css, open_tab }
import ./helpers {
  choose_example, compound_corners, copied_address, corners, enter, feedback, ledger, molar_masses,
  open_compound,
}

with test_tabs

const needs_masses = "Give both molar masses to find the formula."

fn formula(tab: BrowserTab) -> Text {
  tab.click("Numbers")
  tab.texts(css(".formula")).join("")
}

test "the formula follows the compound's composition" {
  tab = open_compound()
  expect formula(tab) == "Formula: A₂B"
  for (percent, words) in [
    ("60.5", "Formula: A₂B"),
    ("60.51", "No simple formula fits this composition."),
    ("75", "Formula: AB"),
  ] {
    enter(tab, "Compound composition", percent)
    expect formula(tab) == words
  }

  choose_example(tab, "Magnesium and lead")
  expect formula(tab) == "Formula: Mg₂Pb"
}

test "a molar mass may be left empty, and changes no amounts" {
  tab = open_compound()
  before = ledger(tab)
  tab.click("Numbers")
  enter(tab, "Molar mass of A", "")
  expect formula(tab) == needs_masses and molar_masses(tab) == ["", "60.00"]
  enter(tab, "Molar mass of A", "40.25")
  expect formula(tab) == "Formula: AB" and molar_masses(tab) == ["40.25", "60.00"]
  tab.click("Sample")
  expect ledger(tab) == before
}

test "a link, a reload and Undo all carry the compound and the molar masses" {
  tab = open_compound()
  tab.click("Numbers")
  enter(tab, "Melting point of the compound", "750")
  enter(tab, "Molar mass of B", "60.01")
  student = open_tab(copied_address(tab), browser: "student")
  tab.reload()
  tab.click("Numbers")
  tab.click("Remove the compound")
  expect not tab.is_visible("Molar mass of A")
  tab.click("Add a compound")
  expect formula(tab) == needs_masses and molar_masses(tab) == ["", ""]
  tab.click("Undo")
  tab.click("Undo")
  for each_tab in [tab, student] {
    expect corners(each_tab) == compound_corners.replace("700", "750")
    expect molar_masses(each_tab) == ["20.00", "60.01"]
  }
}

test "the sets only ask for a formula if there's one" {
  (field, entry, count) = each(
    ("Compound composition", "60.5", 1),
    ("Compound composition", "60.51", 0),
    ("Molar mass of B", "", 0),
  )
  tab = open_compound()
  tab.click("Numbers")
  enter(tab, field, entry)
  tab.click("Questions")
  expect tab.texts(css(".question h3")).count(heading => heading.ends_with("Formula")) == count
}

test "a ratio is checked, and a lone number is handed back" {
  tab = open_compound()
  tab.click("Questions")
  enter(tab, "Answer 12", "2")
  expect feedback(tab, 12) == "Type a ratio: two numbers with a colon between them, such as 7:8."
  enter(tab, "Answer 12", "1:2")
  expect feedback(tab, 12) == "Not quite. Try again."
  expect not tab.has_text(css(".workbench"), "A₂B")
  enter(tab, "Answer 12", "4:2")
  solution = feedback(tab, 12)
  expect solution.starts_with("Right: 2:1. ") and solution.ends_with("so γ is A₂B.")
}

test "the worksheet has the compound and the molar masses, and only its key has the formula" {
  tab = open_compound()
  tab.set_printing(true)
  expect tab.texts(css(".worksheet .value")).join(" | ") == compound_corners
  expect tab.is_visible("Molar masses: A, 20 g/mol; B, 60 g/mol.")
  expect tab.texts(css(".asked li"))[11].ends_with("What is the ratio m : n?")
  expect tab.screen().split_text("A₂B").list().size == 2
    and tab.has_text(css(".key"), "so γ is A₂B.")
}
