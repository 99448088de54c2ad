import ../rules/diagram { Spot }
import ../rules/drawn { Dragged }
import ../rules/systems { Preset }
import ./plot { plot_of }

type Pixels = Int where -700 <= it <= 700

fn handle(plot: Plot, choice: u8) -> Grip {
  all = handles(plot)
  all[Int(choice) % all.size]
}

test "a corner that isn't stopped ends up under the pointer, to the nearest step" (
  dragged: Dragged,
  choice: u8,
  right: Pixels,
  down: Pixels,
) {
  diagram = dragged.diagram()
  plot = plot_of(diagram)
  grip = handle(plot, choice)
  start = grip.position(plot)

  // The press is a little off the handle's middle, which mustn't make it jump.
  from = Point { x: start.x + 7.0, y: start.y - 6.0 }
  to = Point { x: from.x + F64(right), y: from.y + F64(down) }
  moved = pull(diagram, plot, grip, from, to)
  if moved.stopped_by is not none or grip is :bend(_, _) { return }

  // Half a step is 0.25% or 0.5 °C, and a drag of under 1.5 units doesn't count.
  end = grip.position(plot_of(moved.diagram))
  can_go_sideways = grip is not :melting_point(_)
  can_go_up = grip is :melting_point(_) | :eutectic(_) | :peak
  half_a_degree = plot.frame.y(0) - plot.frame.y(5)
  expect (end.x - start.x - if can_go_sideways { F64(right) } else { 0.0 }).abs() <= 1.3
  expect (end.y - start.y - if can_go_up { F64(down) } else { 0.0 }).abs()
    <= max(1.1 * half_a_degree, 1.0) + 1e-6
}

test "a bent line passes under the pointer" {
  diagram = Preset.plain.system().diagram
  plot = plot_of(diagram)
  grip = Grip.bend(each(Boundary.all), each(Side.all).slope())
  from = grip.position(plot)
  to = Point { ..from, x: from.x + each(-4.0, 4.0) }
  expect grip.position(plot_of(pull(diagram, plot, grip, from, to).diagram)).distance(to) < 0.4
}

test "a solvus that's cut off or carried on still bends under the pointer" {
  diagram = Dragged { preset: :plain, moves: [(:floor, each(-1000, 1500))] }.diagram()
  plot = plot_of(diagram)
  grip = Grip.bend(:solvus, each(Side.all).slope())
  from = grip.position(plot)
  to = Point { ..from, x: from.x + each(-4.0, 4.0) }
  expect grip.position(plot_of(pull(diagram, plot, grip, from, to).diagram)).distance(to) < 0.4
}

test "every handle is on the axis" (dragged: Dragged) {
  plot = plot_of(dragged.diagram())
  for grip in handles(plot) {
    expect plot.frame.top() <= grip.position(plot).y <= plot.frame.bottom()
  }
}

test "an arrow key moves a handle its own way on the screen, or says why not" (
  dragged: Dragged,
  choice: u8,
  steps: Steps,
) {
  diagram = dragged.diagram()
  plot = plot_of(diagram)
  grip = handle(plot, choice)
  if steps == 0 { return }
  is_upright = grip is :melting_point(_)
  moved = if is_upright { nudge(diagram, grip, 0, steps) } else { nudge(diagram, grip, steps, 0) }
  (start, end) = (grip.position(plot), grip.position(plot_of(moved.diagram)))
  progress = F64(steps) * if is_upright { start.y - end.y } else { end.x - start.x }
  expect progress > 0.0 or (progress == 0.0 and moved.stopped_by is not none)
}

test "the eutectic is held on both counts when it's dragged past a corner" {
  diagram = Preset.plain.system().diagram
  plot = plot_of(diagram)
  moved = pull(diagram, plot, :eutectic(:only), plot.eutectic(:only), Point { x: 1e9, y: -1e9 })
  expect moved.diagram.shape
    == Shape { ..diagram.shape, middle: :eutectic(Spot { share: 8900, temperature: 5990 }) }
  expect moved.stopped_by == :melts_below_eutectic(:b)
}
