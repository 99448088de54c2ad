// The Questions tab and the worksheet.
import test_tabs { BrowserTab, css, open_tab }
import ./helpers { choose_example, copied_address, enter, feedback, ledger, open_plain }

with test_tabs

// quiz/paper.tests works out this set by hand.
fn open_questions() -> BrowserTab {
  tab = open_plain()
  tab.click("Questions")
  tab
}

fn score(tab: BrowserTab) -> Text { tab.texts(css(".score")).join("") }

test "a number is checked, and can be tried again until it's right" {
  tab = open_questions()
  enter(tab, "Answer 7", "")
  expect feedback(tab, 7) == "Type one number, such as 42.5, in the unit that's shown."
  enter(tab, "Answer 7", "78.6")
  expect feedback(tab, 7) == "Not quite. Try again." and score(tab) == "0 of 11 solved"
  tab.type("Answer 7", "50 %")
  expect feedback(tab, 7) == ""
  tab.press_in("Answer 7", "enter")
  expect feedback(tab, 7).starts_with("Right: 50%. ") and score(tab) == "1 of 11 solved"
}

test "a mass that's far off, but could come from a misread tie line, isn't solved yet" {
  tab = open_tab("/")
  choose_example(tab, "Magnesium and lead")
  tab.click("Questions")
  for reply in ["10", "35.8", "42", "66"] {
    enter(tab, "Answer 6", reply)
    expect feedback(tab, 6)
      == "Not yet. Check your reading: the tie line runs from 37.78% to 62.69% Pb."
    expect score(tab) == "0 of 12 solved"
  }

  enter(tab, "Answer 6", "70")
  expect feedback(tab, 6) == "Not quite. Try again."
  enter(tab, "Answer 6", "42")
  enter(tab, "Answer 6", each("36", "37.8", "39.6"))
  expect feedback(tab, 6).starts_with("Right: 37.8 g. ") and score(tab) == "1 of 12 solved"
}

test "the wrong arm of the lever isn't right, though it's within a reading's error" {
  tab = open_tab("/")
  tab.click("Questions")
  for _ in 1..9 { tab.click("Next set") }
  enter(tab, "Answer 6", "188.78")
  expect feedback(tab, 6) == "Not yet. Check your reading: the tie line runs from 17% to 55.14% Sn."
  enter(tab, "Answer 6", "210")
  expect feedback(tab, 6).starts_with("Right: 211.22 g. ")
}

test "a reply that isn't right yet keeps its message through another set, until the answer is shown" {
  tab = open_questions()
  enter(tab, "Answer 6", "75")
  not_yet = "Not yet. Check your reading: the tie line runs from 68% to 92% B."
  expect feedback(tab, 6) == not_yet
  tab.click("Next set")
  tab.click("Previous set")
  expect tab.value("Answer 6") == "75" and feedback(tab, 6) == not_yet
  tab.click(css("#question-6 .link", text: "Show the answer"))
  expect feedback(tab, 6).starts_with("Answer: 87.5 g. ") and score(tab) == "0 of 11 solved"
}

test "a reply that isn't right yet is told the ends of the tie line that's now on show" {
  tab = open_questions()
  enter(tab, "Answer 6", "75")

  // Both arms shrink by 8%, which leaves the question and its answer the same.
  tab.click("Numbers")
  enter(tab, "Eutectic composition", "60.7")
  enter(tab, "Solubility limit in B", "88.3")
  tab.click("Questions")
  expect feedback(tab, 6)
    == "Not yet. Check your reading: the tie line runs from 68.56% to 90.64% B."
}

test "a choice is checked as it's made" {
  tab = open_questions()
  tab.click(css("#question-1 button", text: "β"))
  expect feedback(tab, 1) == "Not quite. Try again."
  tab.click(css("#question-1 button", text: "α + β"))
  expect feedback(tab, 1).starts_with("Right: α + β. ") and score(tab) == "1 of 11 solved"
}

test "an answer that was shown doesn't count, and the diagram bears it out" {
  tab = open_questions()
  tab.type("Answer 6", "87.5")
  tab.click(css("#question-6 .link"))
  tab.press_in("Answer 6", "enter")
  expect feedback(tab, 6).starts_with("Answer: 87.5 g. ") and score(tab) == "0 of 11 solved"
  tab.click("Show it on the diagram")
  tab.click("Sample")
  expect tab.value("Mass") == "300"
  expect ledger(tab) == [
    "liquid | 212.50 g | 68.00% | 144.50 g",
    "β | 87.50 g | 92.00% | 80.50 g",
    "Total | 300.00 g | 75.00% | 225.00 g",
  ]
}

// Gives the sample's mass once a question has been shown on the diagram.
fn mass_after_showing(tab: BrowserTab, number: Int) -> Text {
  tab.click("Questions")
  tab.click(css("#question-{number} .link", text: "Show the answer"))
  tab.click(css("#question-{number} .link", text: "Show it on the diagram"))
  tab.click("Sample")
  tab.value("Mass")
}

test "only a question that gives a mass in grams sets the sample's" {
  tab = open_plain()
  expect mass_after_showing(tab, 6) == "300" and mass_after_showing(tab, 2) == "300"
  enter(tab, "Mass", "12.8")

  // The pause's question has "the same mass", and a time of 300 s.
  expect mass_after_showing(tab, 9) == "12.8" and mass_after_showing(tab, 8) == "300"
  expect ledger(tab)[1].starts_with("β | 235.71 g")
}

test "replies outlast a look at another panel or set, until Start over" {
  tab = open_questions()
  enter(tab, "Answer 2", "480")
  tab.type("Answer 3", "6")
  tab.click("Sample")
  tab.click("Questions")
  tab.click("Next set")
  expect tab.is_visible("Set 2") and tab.value("Answer 3") == ""
  tab.click("Previous set")
  expect tab.value("Answer 3") == "6" and score(tab) == "1 of 11 solved"
  tab.click("Start over")
  expect tab.value("Answer 3") == "" and score(tab) == "0 of 11 solved"
}

test "a question whose answer changes with the diagram isn't solved any more" {
  tab = open_questions()
  enter(tab, "Answer 4", "400")
  tab.press_in("Eutectic point", "shift+down")
  expect feedback(tab, 4) == "" and score(tab) == "0 of 11 solved"
  tab.click("Undo")
  expect score(tab) == "1 of 11 solved"
}

test "a link gives a student the same questions" {
  coach = open_questions()
  coach.click("Next set")
  student = open_tab(copied_address(coach), browser: "student")
  student.click("Questions")
  expect student.is_visible("Set 2")
  expect student.texts(css(".question .prompt")) == coach.texts(css(".question .prompt"))
}

test "a printout has the diagram, the questions and their answers, and no controls" {
  tab = open_questions()
  prompts = tab.texts(css(".question .prompt"))
  expect not tab.is_visible("A–B melting diagram, set 1")
  tab.set_printing(true)
  expect tab.is_visible("A–B melting diagram, set 1") and not tab.is_visible("Cool it")
  expect tab.texts(css(".worksheet .value")).last() == "60%, 400 °C"
  expect tab.texts(css(".asked li")) == prompts
  expect tab.texts(css(".key strong"))[5..8] == ["87.5 g.", "50%.", "235.71 g."]
  expect tab.texts(css(".key li"))[5].ends_with("300 × (75 − 68) ÷ (92 − 68) = 87.5 g.")
}
