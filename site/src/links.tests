// Copying a link to a diagram, and opening one.
import test_tabs { BrowserTab, css, open_tab }
import ./helpers {
  choose_example, copied_address, corners, enter, open_plain, plain_corners, sample_point,
}

with test_tabs

test "a link shows its diagram, and only replaces the saved one once that's changed" {
  address = copied_address(open_plain())
  student = open_tab("/", browser: "student")
  choose_example(student, "Silver and copper")
  student.visit(address)
  expect corners(student) == plain_corners
  expect corners(open_tab("/", browser: "student")).ends_with("28.1%, 779 °C")
  student.press_in("Eutectic point", "up")
  expect student.address() == "/"
  student.reload()
  expect corners(student).ends_with("60%, 401 °C")
}

test "a link that's cut short is refused" {
  address = copied_address(open_plain())
  student = open_tab(address.first_bytes(120), browser: "student")
  expect student.has_text(css(".toast"), "doesn't hold a legal diagram")
  expect corners(student).ends_with("61.9%, 183 °C")
}

test "a link comes with a sample that suits its diagram" {
  coach = open_plain()
  student = open_tab(copied_address(coach), browser: "student")
  expect sample_point(student) == "30% B, 533 °C"
}

test "a link whose lines cross is refused" {
  address = copied_address(open_plain())
  crossed = address.replace(
    `"eutectic_share":6000`.percent_encode(),
    `"eutectic_share":500`.percent_encode(),
  )
  student = open_tab(crossed, browser: "student")
  expect student.has_text(css(".toast"), "doesn't hold a legal diagram")
  expect corners(student).ends_with("61.9%, 183 °C")
}

test "a link's diagram outlasts a reload, after a look at another set of questions" {
  student = open_tab(copied_address(open_plain()), browser: "student")
  student.click("Questions")
  student.click("Next set")
  student.reload()
  expect corners(student) == plain_corners
}

type Step = next_set | wrong_reply | nudge | undo | redo | same_example | other_example

fn take_step(tab: BrowserTab, step: Step) {
  match step {
    :next_set => tab.click("Next set")
    :wrong_reply => enter(tab, "Answer 2", "1")
    :nudge => tab.press_in("Eutectic point", "up")
    :undo => tab.press_in("Eutectic point", "ctrl+z")
    :redo => tab.press_in("Eutectic point", "ctrl+shift+z")
    :same_example => choose_example(tab, "A and B")
    :other_example => choose_example(tab, "Silver and copper")
  }
}

test "whatever is done after opening a link, a reload brings back the diagram that was on show" {
  set_time_limit(120s)
  student = open_tab(copied_address(open_plain()), browser: "student")
  student.click("Questions")
  take_step(student, each(Step.all))
  take_step(student, each(Step.all))
  on_show = corners(student)
  student.reload()
  expect corners(student) == on_show
}
