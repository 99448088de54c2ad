const straight = Curve { top: 3000, bottom: 1000, start: 0, end: 6000, bow: 0 }

test "a curve with no bow is a straight line" {
  expect [3000, 2500, 2000, 1000].map(t => straight.depth_down(t)) == [0, 1500, 3000, 6000]
}

test "a bow moves the middle by a quarter of its share of the width, and leaves the ends" {
  bowed = Curve { ..straight, bow: 40 }
  expect [3000, 2000, 1000].map(t => bowed.depth_down(t)) == [0, 3600, 6000]
}

test "a depth that isn't whole can be rounded either way" {
  narrow = Curve { ..straight, end: 10 }
  expect (narrow.depth_down(2500), narrow.depth_up(2500)) == (2, 3)
  expect (narrow.depth_down(2000), narrow.depth_up(2000)) == (5, 5)
}

test "the largest curve can be worked out" {
  largest = Curve { top: 40_000, bottom: -2730, start: 10_000, end: 0, bow: -90 }
  expect largest.depth_down(18_635) == 7250
}
