// No writing is covered or cut off. These measure it as Chromium lays it out.
import test_tabs { BoundingBox, BrowserTab, css, open_tab }
import ./helpers { choose_example, enter, open_compound, place_sample }
import ./rules/systems { Preset }

with test_tabs

type Medium = phone | desktop | paper

// Gives the selector of the diagram that's then on show.
fn show_on(tab: BrowserTab, medium: Medium) -> Text {
  match medium {
    :phone => tab.resize(390, 800)
    :desktop => tab.resize(1280, 800)
    :paper => tab.set_printing(true)
  }

  if medium == :paper { ".worksheet svg" } else { "#diagram" }
}

// The sample's dot and tie line, with the thickness of their strokes.
fn marker_boxes(tab: BrowserTab) -> List<BoundingBox> {
  tab.bounding_boxes(css("#diagram :is(.sample, .tie-line, .tie-end)")).map(part => {
    BoundingBox { ..part, y: part.y - 1.5, height: part.height + 3.0 }
  })
}

// Each piece of writing that runs into something, or out of the plot.
fn clashes(tab: BrowserTab, chart: Str) -> List<Text> {
  writing = css("{chart} :is(.value, .region-name)")
  (texts, boxes) = (tab.texts(writing), tab.bounding_boxes(writing))
  first_name = tab.count(css("{chart} .value"))
  handles = if chart == "#diagram" { tab.bounding_boxes(css(".handle")) } else { [] }
  marker = if chart == "#diagram" { marker_boxes(tab) } else { [] }
  outline = tab.bounding_box(css("{chart} .outline"))

  // A line's box may have no thickness, but it's drawn 2 wide.
  lines = tab.bounding_boxes(css("{chart} :is(.eutectic-line, .compound-line)")).map(line => {
    BoundingBox {
      x: line.x - 1.0,
      y: line.y - 1.0,
      width: line.width + 2.0,
      height: line.height + 2.0,
    }
  })

  var found = List<Text>()
  for i, box in boxes {
    for j, other in boxes[..i] {
      // Two names on a line would read as one, unless there's a clear gap between them.
      gap = if j >= first_name { 10.0 } else { 0.0 }
      wider = BoundingBox { ..box, x: box.x - gap, width: box.width + 2.0 * gap }
      if wider.overlaps(other) { found.push("{texts[i]} is against {texts[j]}") }
    }

    if i < first_name { continue }
    if handles.any(handle => handle.overlaps(box)) { found.push("{texts[i]} is under a handle") }
    if marker.any(part => part.overlaps(box)) { found.push("{texts[i]} is under the sample") }
    if lines.any(line => line.overlaps(box)) { found.push("{texts[i]} touches a straight line") }
    if box.x < outline.x or box.x + box.width > outline.x + outline.width {
      found.push("{texts[i]} is off the plot")
    }
  }

  found
}

test "every example's names and numbers are clear of each other, wherever it's shown" {
  set_time_limit(120s)
  medium = each(Medium.all)
  tab = open_tab("/")
  var found = List<Text>()
  for preset in Preset.all {
    choose_example(tab, preset.label)
    chart = show_on(tab, medium)
    shape = preset.system().diagram.shape
    expect tab.count(css("{chart} .region-name"))
      == (if shape.has_compound() { 7 } else { 4 }) + [shape.a, shape.b].count(it => it.limit > 0)
    found.append(clashes(tab, chart).map(clash => "{preset.label}: {clash}"))
    tab.set_printing(false)
  }

  expect found == []
}

test "the longest names fit too" {
  (left, right) = each(("WWWWWWWWWWWW", "MMMMMMMMMMMM"), ("Naphthalene", "Benzoic acid"))
  tab = open_tab("/")
  choose_example(tab, "Benzene and naphthalene")
  tab.click("Numbers")
  enter(tab, "Left substance", left)
  enter(tab, "Right substance", right)
  for medium in Medium.all {
    chart = show_on(tab, medium)
    expect tab.count(css("{chart} .region-name")) == 4
    expect clashes(tab, chart) == []
  }
}

test "a long name leaves room for the sample's composition" {
  tab = open_tab("/")
  tab.click("Numbers")
  enter(tab, "Right substance", "Benzoic acid")
  tab.click("Sample")
  tab.resize(360, 740)
  expect not tab.overflows_horizontally("Composition")
}

test "whatever the names, each panel shows the whole of every number" {
  set_time_limit(120s)
  (left, right) = each(("WWWWWWWWWWWW", "MMMMMMMMMMMM"), ("Naphthalene", "Benzoic acid"))
  tab = open_tab("/")
  choose_example(tab, "Benzene and naphthalene")
  tab.click("Numbers")
  enter(tab, "Left substance", left)
  enter(tab, "Right substance", right)
  var cut_off = List<Text>()
  for width in [360, 1280] {
    tab.resize(width, 800)
    for (pane, targets) in [
      ("Numbers", ["Eutectic composition", "Solubility limit in {right}", "Top of the axis"]),
      ("Sample", ["Composition", "Temperature", css(".ledger")]),
    ] {
      tab.click(pane)
      cut_off.append(
        targets
          .filter(target => tab.overflows_horizontally(target))
          .map(target => "{target} at {width}")
      )
      expect not tab.overflows_horizontally(css("html"))
    }
  }

  expect cut_off == []
}

test "two limits that are near each other can both be read" {
  tab = open_tab("/")
  choose_example(tab, "A and B")
  tab.click("Numbers")
  enter(tab, "Solubility limit in A", "55")
  enter(tab, "Solubility limit in B", "65")
  for medium in Medium.all { expect clashes(tab, show_on(tab, medium)) == [] }
}

test "a long name in the table's heading doesn't break its short words" {
  tab = open_tab("/")
  tab.click("Numbers")
  enter(tab, "Right substance", "Benzoic acid")
  tab.click("Sample")
  tab.resize(360, 740)
  expect tab.bounding_boxes(css(".ledger td")).all(cell => cell.height < 40.0)
}

test "a name moves out from under the sample and back, and stays put on the worksheet" {
  set_time_limit(120s)
  tab = open_compound()
  tab.resize(each(1400, 390), 900)
  names = css("#diagram .region-name")
  printed = css(".worksheet .region-name")
  place_sample(tab, "70", "950")
  usual = tab.bounding_boxes(names).map(box => box.x)
  tab.set_printing(true)
  on_paper = tab.bounding_boxes(printed).map(box => box.x)
  tab.set_printing(false)

  // The dot is on the right-hand L + γ, and then only the tie line is on α + γ.
  for (percent, celsius) in [("70", "450"), ("55", "225")] {
    place_sample(tab, percent, celsius)
    expect tab.count(names) == 9 and tab.count(css("#diagram .region-name", text: "L + γ")) == 2
    expect clashes(tab, "#diagram") == []
  }

  place_sample(tab, "70", "450")
  expect tab.bounding_boxes(names).map(box => box.x) != usual
  tab.set_printing(true)
  expect tab.bounding_boxes(printed).map(box => box.x) == on_paper
  tab.set_printing(false)
  place_sample(tab, "70", "950")
  expect tab.bounding_boxes(names).map(box => box.x) == usual
}
