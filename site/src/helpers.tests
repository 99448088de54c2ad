// The steps and readings that the page tests share.
import json
import test_tabs { BrowserTab, css, open_tab }
import ./rules/systems { System }

pub fn choose_example(tab: BrowserTab, label: Str) {
  tab.click("Examples")
  tab.click(label)
}

// Opens the diagram that's easy to work out by hand. A melts at 800 °C and B at 600 °C. The
// eutectic is at 60% and 400 °C, and the solvus lines run from 20% and 90% there to 4% and 98% at 0
// °C.
pub fn open_plain() -> BrowserTab {
  tab = open_tab("/")
  choose_example(tab, "A and B")
  tab
}

// Opens the one with a compound, which has the same axis. The compound is at 60% and melts at 700
// °C, and the eutectics are at 40% and 500 °C, and at 80% and 400 °C.
pub fn open_compound() -> BrowserTab {
  tab = open_tab("/")
  choose_example(tab, "A, B and a compound")
  tab
}

pub const compound_corners =
  "800 °C | 10% | 2% | 600 °C | 95% | 99% | γ: 60%, 700 °C | 40%, 500 °C | 80%, 400 °C"

// Points at a percentage of B and a temperature, on either of those diagrams.
pub fn point_at(tab: BrowserTab, percent: F64, celsius: F64) {
  tab.point_at(css("#diagram"), 46.0 + 5.2 * percent, 454.0 - 0.428 * celsius)
}

// Starts a drag, and leaves the pointer down.
pub fn pull(tab: BrowserTab, from: (F64, F64), to: (F64, F64)) {
  point_at(tab, from.0, from.1)
  tab.pointer_down()
  point_at(tab, to.0, to.1)
}

pub fn drag(tab: BrowserTab, from: (F64, F64), to: (F64, F64)) {
  pull(tab, from, to)
  tab.pointer_up()
}

pub fn click_at(tab: BrowserTab, percent: F64, celsius: F64) {
  point_at(tab, percent, celsius)
  tab.pointer_down()
  tab.pointer_up()
}

// Why a drag was stopped.
pub fn reason(tab: BrowserTab) -> Text { tab.texts(css(".notice .stopped")).join("") }

pub fn setting(tab: BrowserTab, handle: Str) -> Text? { tab.attribute(handle, "aria-valuetext") }

// The sample's composition and temperature.
pub fn sample_point(tab: BrowserTab) -> Text? { setting(tab, "Sample point") }

pub fn path(tab: BrowserTab, selector: Str) -> Text? { tab.attribute(css(selector), "d") }

pub fn number(tab: BrowserTab, target: Str, attribute: Str) -> F64 {
  tab.attribute(target, attribute)?.to_float()
    else panic("{target} has no number as its {attribute}")
}

// The numbers that are printed on the diagram.
pub fn corners(tab: BrowserTab) -> Text { tab.texts(css("#diagram .value")).join(" | ") }

pub const plain_corners = "800 °C | 20% | 4% | 600 °C | 90% | 98% | 60%, 400 °C"

pub fn enter(tab: BrowserTab, field: Str, text: Str) {
  tab.type(field, text)
  tab.press_in(field, "enter")
}

pub fn place_sample(tab: BrowserTab, percent: Str, celsius: Str) {
  enter(tab, "Composition", percent)
  enter(tab, "Temperature", celsius)
}

// The table of amounts, with a line for each row.
pub fn ledger(tab: BrowserTab) -> List<Text> {
  tab.texts(css(".ledger td")).chunks(4).map(cells => cells.join(" | "))
}

pub fn steps(tab: BrowserTab) -> List<Text> {
  tab.texts(css(".timeline li button > *")).chunks(3).map(parts => parts.join(" | "))
}

// The temperature of the step at which the second solid appears, if there's one.
pub fn second_solid(tab: BrowserTab) -> Text? {
  rows = tab.texts(css(".timeline li button > *")).chunks(3)
  rows.first_where(parts => parts[1] == "A second solid appears").map(parts => parts[0])
}

// What a question says of the reply that it was given.
pub fn feedback(tab: BrowserTab, question: Int) -> Text {
  tab.texts(css("#question-{question} [role=status] p")).join("")
}

// The address of a link to set 1 on a diagram.
pub fn address_of(system: System) -> Text { address_of_written(json.encode(system)) }

// The same for a diagram that's given as JSON.
pub fn address_of_written(system: Str) -> Text {
  "/#" + (`{"set_number":1,"system":` + system + `}`).percent_encode()
}

pub fn copied_address(tab: BrowserTab) -> Text {
  tab.click("Copy link")
  link = tab.copied() else panic("nothing was copied")
  "/#{link.cut('#').1 else ""}"
}

// What the fields for the molar masses of A and B show.
pub fn molar_masses(tab: BrowserTab) -> List<Text> {
  tab.click("Numbers")
  ["A", "B"].map(name => tab.value("Molar mass of {name}"))
}
