// What a finger does, mostly on a phone, where the page is several screens long. Tapping the list
// of "Your diagrams" is in own_diagrams.tests.
import random { Rng }
import test_tabs { BrowserTab, css, open_blank_tab, open_tab, wait }
import ./drawing/frame { Point }
import ./helpers {
  choose_example, corners, enter, ledger, open_plain, place_sample, plain_corners, sample_point,
  setting,
}

with test_tabs

// Opens "A and B" at the top of the page, with 30% B at 500 °C.
fn open_phone(a_melts_at: Str = "800") -> BrowserTab {
  tab = open_blank_tab()
  tab.add_touch_screen()
  tab.resize(390, 844)
  tab.visit("/")
  choose_example(tab, "A and B")
  tab.click("Numbers")
  enter(tab, "Melting point of A", a_melts_at)
  tab.click("Sample")
  place_sample(tab, "30", "500")
  scroll_to_top(tab)
  tab
}

fn scrolled(tab: BrowserTab) -> F64 { -tab.bounding_box(css(".page")).y }

fn scroll_to_top(tab: BrowserTab) {
  tab.scroll_by(css("#diagram"), 0.0, -5000.0)
  expect scrolled(tab) == 0.0
}

// A percentage of B and a temperature, in the diagram's own units.
fn spot(percent: F64, celsius: F64) -> Point {
  Point { x: 40.0 + 3.26 * percent, y: 354.0 - 0.328 * celsius }
}

// Touches a picture, moves by each of the `legs` in turn as far as the screen goes, and lets go.
fn swipe(tab: BrowserTab, picture: Str, from: Point, legs: [(F64, F64)]) {
  tab.finger_down(css(picture), from.x, from.y)
  var at = from
  for (right, down) in legs {
    at = Point { x: (at.x + right).clamp(0.0, 380.0), y: at.y + down }
    tab.finger_move(css(picture), at.x, at.y)
  }

  tab.finger_up()
}

test "a swipe from a line or a region of the diagram scrolls, and changes nothing" {
  tab = open_phone(a_melts_at: "900")
  own_corners = plain_corners.replace("800", "900")
  for from in [spot(40.0, 400.0), spot(75.0, 850.0)] {
    swipe(tab, "#diagram", from, [(0.0, -160.0)])
    expect corners(tab) == own_corners and sample_point(tab) == "30% B, 500 °C"
    expect scrolled(tab) > 100.0
    scroll_to_top(tab)
  }

  tab.reload()
  expect corners(tab) == own_corners
}

test "a finger drags a handle or the sample's dot, and the page stays still" {
  tab = open_phone()
  swipe(tab, "#diagram", spot(60.0, 400.0), [(0.0, -49.2)])
  expect setting(tab, "Eutectic point") == "60% B, 550 °C" and scrolled(tab) == 0.0
  swipe(tab, "#diagram", spot(30.0, 500.0), [(0.0, -131.2)])
  expect sample_point(tab) == "30% B, 900 °C" and scrolled(tab) == 0.0
}

test "a finger drags a handle on a small phone too" {
  tab = open_plain()
  tab.resize(360, 740)

  // On a phone the plot runs from 40 to 366 across, and from 354 up to 26.
  tab.finger_down(css("#diagram"), 235.6, 222.8)
  tab.finger_move(css("#diagram"), 203.0, 255.6)
  tab.finger_up()
  expect setting(tab, "Eutectic point") == "50% B, 300 °C"
}

test "an interrupted touch puts the diagram back" {
  tab = open_plain()
  tab.finger_down(css("#diagram"), 358.0, 283.0)
  tab.finger_move(css("#diagram"), 300.0, 350.0)
  expect corners(tab) != plain_corners
  tab.cancel_touch()
  expect corners(tab) == plain_corners
}

test "a second finger doesn't take over a drag" {
  tab = open_plain()
  tab.finger_down(css("#diagram"), 358.0, 282.8)
  tab.finger_down(css("#diagram"), 46.0, 111.6, finger: 2)
  tab.finger_move(css("#diagram"), 46.0, 60.0, finger: 2)
  tab.finger_up(finger: 2)
  tab.finger_move(css("#diagram"), 306.0, 282.8)
  tab.finger_up()
  expect corners(tab) == plain_corners.replace("60%", "50%")
}

test "a tap places the sample, even on a line or a handle" {
  tab = open_phone()
  for (percent, celsius) in [(75, 850), (40, 400), (60, 400)] {
    swipe(tab, "#diagram", spot(F64(percent), F64(celsius)), [])
    expect sample_point(tab) == "{percent}% B, {celsius} °C" and corners(tab) == plain_corners
  }
}

test "a finger that slips a little still taps, and one that goes sideways does nothing" {
  tab = open_phone()
  swipe(tab, "#diagram", spot(40.0, 400.0), [(60.0, 0.0), (-60.0, 0.0)])
  expect sample_point(tab) == "30% B, 500 °C" and corners(tab) == plain_corners
  swipe(tab, "#diagram", spot(75.0, 850.0), [(4.0, -7.0)])
  expect sample_point(tab) == "75% B, 850 °C"
}

test "a finger takes the dot that's beside a handle, and the handle that's under the dot" {
  tab = open_phone()
  place_sample(tab, "64", "400")
  scroll_to_top(tab)
  swipe(tab, "#diagram", spot(64.0, 400.0), [(0.0, -131.2)])
  expect sample_point(tab) == "64% B, 800 °C" and corners(tab) == plain_corners
  swipe(tab, "#diagram", spot(61.0, 400.0), [])
  swipe(tab, "#diagram", spot(61.0, 400.0), [(0.0, -32.8)])
  expect setting(tab, "Eutectic point") == "60% B, 500 °C" and sample_point(tab) == "61% B, 400 °C"
}

test "the dot can be dragged from the end of its tie line, which the drag takes away" {
  tab = open_phone()
  place_sample(tab, "22", "500")
  scroll_to_top(tab)
  swipe(tab, "#diagram", spot(16.0, 500.0), [(0.0, -8.2), (0.0, -123.0)])
  expect sample_point(tab) == "16% B, 900 °C" and scrolled(tab) == 0.0
}

test "if the browser takes a touch from the dot, the sample goes back and cools on" {
  tab = open_phone()
  tab.set_frame_rate(4)
  tab.tap("Go on cooling")
  tab.finger_down(css("#diagram"), spot(30.0, 500.0).x, spot(30.0, 500.0).y)
  tab.finger_move(css("#diagram"), spot(70.0, 900.0).x, spot(70.0, 900.0).y)
  expect sample_point(tab) == "70% B, 900 °C" and tab.is_visible("Go on cooling")
  tab.cancel_touch()
  expect sample_point(tab) == "30% B, 500 °C"
  wait(40s)
  expect sample_point(tab) == "30% B, 0 °C"
}

test "the cooling goes on through a scroll and under a finger, until the finger is lifted" {
  tab = open_phone()
  tab.set_frame_rate(4)
  tab.tap("Cool it")
  scroll_to_top(tab)
  pixel = 380.0 / tab.bounding_box(css("#diagram")).width
  swipe(tab, "#diagram", spot(40.0, 400.0), [(0.0, -150.0 * pixel)])
  expect scrolled(tab) > 100.0 and corners(tab) == plain_corners and tab.is_visible("Pause")
  scroll_to_top(tab)
  tab.finger_down(css("#diagram"), spot(75.0, 850.0).x, spot(75.0, 850.0).y)
  before = sample_point(tab)
  wait(300ms)
  expect sample_point(tab) != before
    and tab.value("Composition") == "30.00"
    and tab.is_visible("Pause")
  tab.finger_up()
  wait(1s)
  expect sample_point(tab) == "75% B, 850 °C" and tab.is_visible("Go on cooling")
}

test "the hint only offers the lines to a mouse" {
  expect open_phone().has_text(css(".hint"), "Drag a handle to reshape it.")
  expect open_tab("/", browser: "desk").has_text(css(".hint"), "Drag a handle or a line to reshape")
}

// A step would otherwise scroll to bring all of the curve into view, and pass for a swipe that did.
fn scroll_to_curve(tab: BrowserTab) {
  scroll_to_top(tab)
  tab.scroll_by(css("#diagram"), 0.0, 200.0)
}

// The point of the cooling curve that's this many pixels from the screen's left edge.
fn on_curve(tab: BrowserTab, pixels: F64) -> Point {
  curve = tab.bounding_box(css("#curve"))
  Point { x: (pixels - curve.x) * 380.0 / curve.width, y: 80.0 }
}

test "a swipe up from the cooling curve scrolls, and leaves the sample alone" {
  tab = open_phone()
  for pixels in [300.0, 100.0] {
    scroll_to_curve(tab)
    swipe(tab, "#curve", on_curve(tab, pixels), [(0.0, -160.0)])
    expect ledger(tab)[..2]
      == ["liquid | 50.00 g | 45.00% | 22.50 g", "α | 50.00 g | 15.00% | 7.50 g"]
    expect scrolled(tab) > 300.0
  }
}

test "a swipe up from the cooling curve lets the cooling go on" {
  tab = open_phone()
  tab.set_frame_rate(4)
  tab.tap("Cool it")
  swipe(tab, "#curve", on_curve(tab, 300.0), [(0.0, -160.0)])
  expect tab.is_visible("Pause") and tab.texts(css(".readout h2")) == ["L"]
  wait(40s)
  expect sample_point(tab) == "30% B, 0 °C"
}

// The curve's time runs from 40 to 366, and the slider's from 0 to 200.
test "a tap or a sideways drag on the cooling curve goes to that time" {
  tab = open_phone()
  scroll_to_curve(tab)
  swipe(tab, "#curve", Point { x: 72.6, y: 80.0 }, [])
  expect tab.value("Time") == "20"
  tab.finger_down(css("#curve"), 300.0, 80.0)
  tab.finger_move(css("#curve"), 203.0, 70.0)
  expect tab.value("Time") == "100"
  tab.finger_move(css("#curve"), 300.8, -60.0)
  tab.finger_up()
  expect tab.value("Time") == "160" and scrolled(tab) == 200.0
}

test "a scroll from the Time slider leaves it alone, however slanted, and it works afterward" {
  tab = open_phone()
  time = tab.value("Time")
  tab.finger_down("Time", 20.0, 8.0)
  tab.finger_move("Time", each(20.0, 120.0), -92.0)
  tab.finger_up()
  expect sample_point(tab) == "30% B, 500 °C" and tab.value("Time") == time and scrolled(tab) > 50.0
  tab.press_in("Time", "end")
  expect sample_point(tab) == "30% B, 0 °C"
}

test "a tap or a sideways drag on the Time slider goes to that time" {
  tab = open_phone()
  tab.finger_down("Time", 100.0, 8.0)
  tab.finger_move("Time", 0.0, 8.0)
  expect sample_point(tab) == "30% B, 1000 °C"
  tab.finger_up()
  expect sample_point(tab) == "30% B, 1000 °C"

  // At 500 °C it's half cooled and half frozen.
  tab.tap("Time")
  expect tab.value("Time") == "100" and sample_point(tab) == "30% B, 500 °C"
}

// The middles of the handles and the sample's dot, in the diagram's own units.
fn grabbable(tab: BrowserTab) -> List<Point> {
  board = tab.bounding_box(css("#diagram"))
  scale = 380.0 / board.width
  tab.bounding_boxes(css("#diagram [role=slider]")).map(box => Point {
    x: ((box.x + box.width / 2.0 - board.x) * scale).round(),
    y: ((box.y + box.height / 2.0 - board.y) * scale).round(),
  })
}

// All that says what the diagram and the sample are. Only the handles show the bends.
fn state(tab: BrowserTab) -> (Text, Text?, List<Point>) {
  (corners(tab), sample_point(tab), grabbable(tab))
}

// A finger that wobbles a little, and then goes off up or to one side.
fn any_legs(edit rng: Rng) -> List<(F64, F64)> {
  wobble = (F64(rng.between(-6, 6)), F64(rng.between(-6, 6)))
  [wobble, (F64(rng.between(-90, 90)), F64(rng.between(-150, -30)))]
}

test "a finger drags without scrolling from a handle or the dot, and changes nothing from elsewhere" {
  set_time_limit(120s)
  tab = open_phone()
  choose_example(tab, each("Lead and tin", "A, B and a compound"))
  var rng = random.new(1), scrolls = 0, drags = 0
  for _ in 0..30 {
    from = Point { x: F64(rng.between(5, 375)), y: F64(rng.between(5, 395)) }
    legs = any_legs(edit rng)
    before = state(tab)
    distance = before.2.map(it => it.distance(from)).min() else panic("there are handles")
    swipe(tab, "#diagram", from, legs)
    if distance < 19.0 {
      expect scrolled(tab) == 0.0
      drags += 1
    } else if distance > 21.0 {
      expect state(tab) == before
      if -legs[1].1 > 2.0 * legs[1].0.abs() + 20.0 {
        expect scrolled(tab) > 0.0
        scrolls += 1
      }
    }

    scroll_to_top(tab)
  }

  expect scrolls > 0 and drags > 0
}

const touchable = "main :is(svg:not(button *), button, input, table, h2)"

test "a touch that scrolls the page changes nothing, whatever it starts on" {
  set_time_limit(120s)
  tab = open_phone()
  choose_example(tab, "A, B and a compound")
  tab.click(each("Sample", "Numbers"))
  scroll_to_top(tab)
  boxes = tab.bounding_boxes(css(touchable))
  var rng = random.new(1), scrolls = 0
  for box in boxes {
    from = Point { x: box.x + box.width * rng.float(), y: box.y + box.height * rng.float() }
    before = state(tab)
    scroll_to_top(tab)
    if from.y > 600.0 { tab.scroll_by(css("#diagram"), 0.0, from.y - 400.0) }
    tab.finger_down(css(".page"), from.x, from.y)
    start = scrolled(tab)

    // It goes whichever way there's room to scroll, and not quite straight.
    down = if start > 200.0 { 1.0 } else { -1.0 }
    tab.finger_move(css(".page"), from.x + F64(rng.between(-8, 8)), from.y)
    tab.finger_move(css(".page"), from.x, from.y + 60.0 * down)
    tab.finger_up()
    if scrolled(tab) != start {
      expect state(tab) == before
      scrolls += 1
    }
  }

  // Only a handle or the dot may keep the page still.
  expect boxes.size > 15 and scrolls >= boxes.size - 1
}

// Taps one place on the screen, whatever has come to be there since the first tap.
fn tap_quickly(tab: BrowserTab, button: Str, taps: Int, gap: Duration) {
  tab.focus(button)
  box = tab.bounding_box(button)
  for _ in 0..taps {
    at = Point { x: box.x + box.width / 2.0, y: box.y + box.height / 2.0 + scrolled(tab) }
    swipe(tab, ".page", at, [])
    wait(gap)
  }
}

test "a double tap or click on any button that changes the diagram does just what one press does" {
  set_time_limit(120s)
  tab = open_phone()
  tab.click("Numbers")
  example = each("Lead and tin", "Magnesium and lead")
  choose_example(tab, example)
  for button in tab.texts(css(".numbers button")) {
    tab.click(button)
    once = state(tab)
    for (taps, gap) in [(2, 100ms), (2, 400ms), (3, 150ms)] {
      choose_example(tab, example)
      tap_quickly(tab, button, taps, gap)
      expect state(tab) == once
    }

    choose_example(tab, example)
    tab.double_click(button)
    expect state(tab) == once
    choose_example(tab, example)
  }
}
