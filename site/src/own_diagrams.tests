// No example, link or other tab costs a coach a diagram that they made.
import json
import test_tabs { BrowserTab, css, open_blank_tab, open_tab, role, wait }
import ./helpers {
  address_of, choose_example, copied_address, corners, enter, open_compound, open_plain,
  sample_point,
}
import ./rules/editing { slide }
import ./rules/shelf { Shelf }
import ./rules/systems { Name, Preset, System }

with test_tabs

const at_350 = "A and B: 60%, 350 °C"

fn set_eutectic(tab: BrowserTab, celsius: Str) {
  tab.click("Numbers")
  enter(tab, "Eutectic temperature", celsius)
}

// What the Examples menu has under "Your diagrams".
fn listed(tab: BrowserTab) -> List<Text> {
  tab.click("Examples")
  entries = tab.texts(css(".own-diagram"))
  expect tab.is_visible("Your diagrams") == not entries.is_empty()
  tab.press("escape")
  entries
}

fn link_to(example: Str) -> Text {
  colleague = open_tab("/", browser: "colleague")
  choose_example(colleague, example)
  copied_address(colleague)
}

test "a diagram that an example replaces is listed once, and can be chosen again" {
  tab = open_plain()
  set_eutectic(tab, "360")
  set_eutectic(tab, "350")
  expect listed(tab) == []
  choose_example(tab, "Silver and copper")
  choose_example(tab, "Lead and tin")
  tab.reload()
  expect listed(tab) == [at_350]
  choose_example(tab, at_350)
  expect corners(tab).ends_with("60%, 350 °C")
  choose_example(tab, "Lead and tin")
  expect listed(tab) == [at_350]
}

test "an entry gives both eutectics of a compound, and brings the compound back" {
  tab = open_compound()
  tab.click("Numbers")
  enter(tab, "Melting point of the compound", "750")
  tab.click("Remove the compound")
  tab.click("Undo")
  choose_example(tab, "Lead and tin")
  tab.reload()
  expect listed(tab) == ["A and B: 40%, 500 °C and 80%, 400 °C"]
  choose_example(tab, listed(tab)[0])
  tab.click("Numbers")
  expect corners(tab).contains("γ: 60%, 750 °C") and tab.is_visible("A₂B")
}

test "two diagrams that differ only in a melting point read differently, until one is removed" {
  tab = open_plain()
  tab.click("Numbers")
  enter(tab, "Melting point of A", "900")
  choose_example(tab, "A and B")
  enter(tab, "Melting point of B", "700")
  choose_example(tab, "Lead and tin")
  entries = listed(tab)
  expect entries == [
    "A and B: 60%, 400 °C; melting points 800 °C and 700 °C",
    "A and B: 60%, 400 °C; melting points 900 °C and 600 °C",
  ]
  tab.click("Examples")
  tab.click("Remove {entries[0]}")
  expect tab.is_visible("{entries[0]}. This can't be undone.")
  tab.click("Remove")
  expect listed(tab) == ["A and B: 60%, 400 °C"]
  choose_example(tab, listed(tab)[0])
  expect corners(tab).starts_with("900 °C")
}

test "a diagram that a changed link replaces is listed" {
  tab = open_plain()
  set_eutectic(tab, "350")
  tab.visit(link_to("Silver and copper"))
  expect listed(tab) == []
  set_eutectic(tab, "770")
  tab.reload()
  expect corners(tab).ends_with("28.1%, 770 °C") and listed(tab) == [at_350]
}

test "a diagram that another tab's work replaces is listed, until it's removed" {
  first = open_plain()
  second = open_tab("/")
  set_eutectic(first, "350")
  set_eutectic(second, "300")
  first.close()
  second.close()
  tab = open_tab("/")
  expect corners(tab).ends_with("60%, 300 °C") and listed(tab) == [at_350]
  tab.click("Examples")
  tab.click("Remove {at_350}")
  tab.click("Remove")
  tab.reload()
  expect corners(tab).ends_with("60%, 300 °C") and listed(tab) == []
}

test "a tab that opens on a diagram is another tab for as long as the first is open" {
  first = open_plain()
  set_eutectic(first, "350")
  if each(true, false) { first.reload() }
  is_first_open = each(true, false)
  if not is_first_open { first.close() }
  second = open_tab("/")
  set_eutectic(second, "300")
  set_eutectic(second, "290")
  expect listed(second) == if is_first_open { [at_350] } else { [] }
}

test "ordinary changes add nothing, through Undo and a reload, and while another tab looks on" {
  tab = open_plain()
  set_eutectic(tab, "360")
  _ = open_tab("/")
  set_eutectic(tab, "350")
  tab.click("Undo")
  tab.click("Redo")
  tab.reload()
  set_eutectic(tab, "340")
  expect listed(tab) == []
}

test "the list has the newest first, and a change to an entry's diagram leaves the entry alone" {
  tab = open_plain()
  set_eutectic(tab, "350")
  choose_example(tab, "Lead and tin")
  set_eutectic(tab, "180.5")
  choose_example(tab, at_350)
  expect sample_point(tab) == "30% B, 500 °C"
  set_eutectic(tab, "340")
  choose_example(tab, at_350)
  expect listed(tab) == ["A and B: 60%, 340 °C", "Pb and Sn: 61.9%, 180.5 °C", at_350]
  tab.click("Undo")
  expect corners(tab).ends_with("60%, 340 °C")
}

test "an example whose axis was moved and put back isn't listed" {
  tab = open_plain()
  tab.click("Numbers")
  enter(tab, "Bottom of the axis", "200")
  enter(tab, "Bottom of the axis", "0")
  choose_example(tab, "Lead and tin")
  expect listed(tab) == []
}

test "a diagram is listed when Redo puts a link in its place, or a link to it is changed" {
  tab = open_plain()
  set_eutectic(tab, "350")
  if each(true, false) {
    tab.visit(link_to("Silver and copper"))
    tab.click("Undo")
    expect listed(tab) == []
    tab.click("Redo")
  } else {
    tab.visit(copied_address(tab))
    set_eutectic(tab, "340")
  }

  expect listed(tab) == [at_350]
}

test "a tab that slept through another's saves loses neither its diagram nor its list" {
  other = open_tab("/", browser: "other")
  set_eutectic(other, "180")
  choose_example(other, "A and B")
  set_eutectic(other, "350")
  tab = open_tab("/")
  for key in ["diagram", "shelf"] {
    tab.store(:local, key, other.stored(:local, key), is_heard: false)
  }

  set_eutectic(tab, "170")
  tab.reload()
  expect listed(tab) == [at_350, "Pb and Sn: 61.9%, 180 °C"]
}

const save_failed = "Your changes couldn't be saved on this device."

test "an ordinary change that can't be saved has a notice of its own" {
  tab = open_plain()
  tab.set_storage_full(true)
  set_eutectic(tab, "350")
  expect tab.is_visible(save_failed) and tab.count(css(".unsaved")) == 0
}

test "if the list can't be stored, the page says so, and the saved diagram isn't replaced" {
  tab = open_plain()
  set_eutectic(tab, "350")
  tab.set_storage_full(true)
  choose_example(tab, "Silver and copper")
  expect corners(tab).ends_with("28.1%, 779 °C")
  expect tab.has_text(css(".unsaved"), "This browser wouldn't store the list of your diagrams")

  // A browser may have room for a diagram and not for the list, so it mustn't even try.
  expect not tab.is_visible(save_failed)
  tab.set_storage_full(false)
  expect corners(open_tab("/")).ends_with("60%, 350 °C")
  set_eutectic(tab, "770")
  expect tab.count(css(".unsaved")) == 0
  tab.reload()
  expect corners(tab).ends_with("28.1%, 770 °C") and listed(tab) == [at_350]
}

// Opens a page whose list has A and B, with its eutectic at 300 °C, 299 °C and so on.
fn open_with_list(size: Int, name_a: Name = "A", name_b: Name = "B") -> BrowserTab {
  systems = List.filled_by(size, i => {
    diagram =
      slide(Preset.plain.system().diagram, :eutectic_temperature(:only), 3000 - 10 * i).diagram
    System { name_a, name_b, diagram }
  })

  tab = open_blank_tab()
  tab.add_touch_screen()
  tab.store(:local, "shelf", json.encode(Shelf { systems }))
  tab.visit("/")
  tab
}

test "the keyboard removes an entry, but not by one press too many" {
  tab = open_with_list(2)
  for answer in [["enter"][..], ["escape"], ["tab", "enter"]] {
    expect listed(tab).size == 2
    tab.press_in("Examples", "enter")
    for key in ["end", "enter"][..] + answer { tab.press(key) }
  }

  expect listed(tab) == ["A and B: 60%, 300 °C"] and tab.is_focused("Examples")
}

test "an entry that's removed while another tab adds one takes nothing with it" {
  tab = open_with_list(2)
  tab.click("Examples")
  tab.click("Remove A and B: 60%, 300 °C")
  other = open_plain()
  set_eutectic(other, "350")
  choose_example(other, "Lead and tin")
  tab.click("Remove")
  expect listed(other) == [at_350, "A and B: 60%, 299 °C"]
}

test "on a phone, a finger can choose or remove the last of a long list" {
  tab = open_with_list(60, name_a: "WWWWWWWWWWWW", name_b: "MMMMMMMMMMMM")
  tab.resize(360, 640)
  last = "WWWWWWWWWWWW and MMMMMMMMMMMM: 60%, 241 °C"
  tab.tap("Examples")
  menu = tab.bounding_box(role(:menu))
  expect menu.x >= 0.0 and menu.x + menu.width <= 360.0
  expect menu.y >= 0.0 and menu.y + menu.height <= 640.0
  expect not tab.overflows_horizontally(role(:menu))
  expect tab.bounding_boxes(css(".own-row > *")).all(box => min(box.width, box.height) >= 40.0)
  tab.tap(last)
  expect corners(tab).ends_with("60%, 241 °C")
  tab.tap("Examples")
  tab.tap("Remove {last}")
  tab.tap("Remove")
  expect listed(tab).size == 59 and not listed(tab).has(last)
}

// The diagram that's on show, as its entry would read.
fn on_show(tab: BrowserTab) -> Text {
  names = tab.texts(css("#diagram .substance")).join(" and ")
  "{names}: {tab.texts(css("#diagram .value.centered")).join("")}"
}

type Deed = change | example | link | oldest_entry | reload
type TabIndex = Int where 0 <= it < 2
type Session = List<(TabIndex, Deed)> where it.size <= 8

test "whatever is done in two tabs, a diagram that was made is still there next time" (
  session: Session,
) {
  set_time_limit(120s)
  tabs = [open_tab("/"), open_tab("/")]

  // A diagram is only given up by changing it in the tab that has it in hand.
  var made = List<Text>(), in_hand: List<Text?> = [none, none]
  for (i, deed) in [(TabIndex(0), Deed.change)][..] + session {
    tab = tabs[i]
    before = replace(edit in_hand[i], none)
    match deed {
      :change => {
        tab.press_in("Eutectic point", "up")
        made = made.filter(it => it != before) + [on_show(tab)]
        in_hand[i] = on_show(tab)
      }
      :example => choose_example(tab, "A and B")
      :link => tab.visit(address_of(Preset.bismuth_cadmium.system()))
      :oldest_entry => choose_example(tab, listed(tab).last() else "Silver and copper")
      :reload => {
        tab.reload()
        if not in_hand.has(on_show(tab)) { in_hand[i] = on_show(tab) }
      }
    }
  }

  for tab in tabs { tab.close() }
  next_time = open_tab("/")
  entries = listed(next_time)
  expect made.filter(it => it != on_show(next_time) and not entries.has(it)) == []
  expect Set.of(entries).size == entries.size
}

test "a double tap doesn't remove an entry, even if the question's button comes under the finger" {
  tab = open_with_list(20)
  tab.resize(360, 640)
  bin = "Remove A and B: 60%, 295 °C"
  tab.tap("Examples")
  tab.tap(bin)
  button = tab.bounding_box("Remove")
  tab.tap("Cancel")
  tab.tap("Examples")
  tab.scroll_by(role(:menu), 0.0, tab.bounding_box(bin).y - button.y)
  box = tab.bounding_box(bin)
  expect box.overlaps(button)
  (x, y) = (max(box.x, button.x) + 4.0, button.y + 20.0)
  for (target, at) in [(bin, box), ("Remove", button)] {
    tab.finger_down(target, x - at.x, y - at.y)
    tab.finger_up()
    wait(150ms)
  }

  expect tab.is_visible("Remove this diagram from your list?")
  tab.tap("Cancel")
  expect listed(tab).size == 20
}
