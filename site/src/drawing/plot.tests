import ../rules/diagram { Diagram }
import ../rules/drawn { Dragged }
import ../rules/units { Share }
import ../rules/regions { region_at }
import ../rules/systems { Preset }

// The plot runs from 50 to 550 across, and from 426 up to 26.
pub fn plot_of(diagram: Diagram) -> Plot {
  shape = diagram.shape
  Plot {
    shape,
    frame: Frame {
      width: 564.0,
      height: 472.0,
      left: 50.0,
      floor: shape.floor,
      ceiling: shape.ceiling,
    },
  }
}

test "each boundary is drawn where the rules have it" (
  dragged: Dragged,
  boundary: Boundary,
  choice: u8,
  step: u8,
) {
  plot = plot_of(dragged.diagram())
  slopes = plot.shape.slopes()
  slope = slopes[Int(choice) % slopes.size]
  curve = plot.curve(boundary, slope)
  lowest = if boundary == :solvus { plot.shape.floor } else { curve.bottom }
  temperature = curve.top - (curve.top - lowest) * Int(step) / 255
  (arc, y) = (plot.arc(boundary, slope), plot.frame.y(temperature))
  expect (arc.x_at(y) - plot.frame.x(slope.depth(curve.depth_down(temperature)))).abs() < 0.06
  expect (arc.top.y - plot.frame.y(curve.top)).abs() < 1e-6
  expect (arc.foot().y - plot.frame.y(lowest)).abs() < 1e-6
}

test "a point is drawn in the region that the rules give it" (
  dragged: Dragged,
  share: Share,
  step: u8,
) {
  diagram = dragged.diagram()
  (plot, shape) = (plot_of(diagram), diagram.shape)
  temperature = shape.floor + (shape.ceiling - shape.floor) * Int(step) / 255
  point = plot.frame.point(share, temperature)

  // Floats can't say which side a point is on if it's right on a line.
  if plot.cuts(Rect.around(point, 1e-6, 1e-6)) { return }
  expect plot.region_at(point) == region_at(diagram, share, temperature)
}

test "a rectangle is cut by the lines that run through it, and by no others" {
  plot = plot_of(Preset.plain.system().diagram)
  on_lines = [(3000, 6000), (1000, 6000), (1200, 2000), (4000, 4000), (8000, 5000), (9400, 2000)]
  off_lines = [(3000, 9000), (3000, 5000), (700, 4000), (5000, 2000), (6000, 5000), (300, 8500)]
  for (share, temperature) in on_lines[..] + off_lines {
    expect plot.cuts(Rect.around(plot.frame.point(share, temperature), 20.0, 20.0))
      == on_lines.has((share, temperature))
  }
}

test "a stopped drag marks the lines that its reason is about" {
  plot = plot_of(Preset.plain.system().diagram)
  (liquidus, solidus) =
    ("M 550.0 186.0 Q 450.0 226.0 350.0 266.0", "M 550.0 186.0 Q 525.0 226.0 500.0 266.0")
  expect plot.lines_in(:melts_below_eutectic(:b)) == [liquidus, "M 150.0 266.0 L 500.0 266.0"]
  expect plot.lines_in(:limit_meets_eutectic(:b)) == [liquidus, solidus]
  expect plot.lines_in(:solidus_crosses_liquidus(:b)) == [liquidus, solidus]
  expect plot.lines_in(:dissolves_more_when_cold(:a)) == ["M 150.0 266.0 Q 110.0 346.0 70.0 426.0"]
  expect plot.lines_in(:above_ceiling(:a)) == ["M 50.0 26.0 L 550.0 26.0"]
  expect plot.lines_in(:below_floor(:only)) == ["M 50.0 426.0 L 550.0 426.0"]
}
