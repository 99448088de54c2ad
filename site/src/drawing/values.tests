import ../rules/drawn { Dragged }
import ../rules/systems { System }
import ./grips { Grip, handles }
import ./labels { SizeIndex, plot_for }

// The handle that each number belongs to, in the order that they're written.
fn owners(plot: Plot) -> List<Grip> {
  var found = List<Grip>()
  for side in Side.all {
    found.push(:melting_point(side))
    if plot.shape.flank(side).limit > 0 { found.push(:limit(side)) }
    if plot.shape.flank(side).cold_limit > 0 { found.push(:cold_limit(side)) }
  }

  found + [:eutectic]
}

test "on any diagram, each corner has its number near it, with nothing written or drawn over it" (
  dragged: Dragged,
  size: SizeIndex,
) {
  plot = plot_for(System { name_a: "A", name_b: "B", diagram: dragged.diagram() }, size)
  (frame, corners) = (plot.frame, owners(plot).map(grip => grip.position(plot)))

  // A line of these figures is 14 high, and a handle is 13 across.
  inked = corner_values(plot).map(value => value.rect().grown(0.0, -2.0))
  dots = handles(plot).map(grip => Rect.around(grip.position(plot), 13.0, 13.0))
  expect inked.size == corners.size
  for i, rect in inked {
    expect inked[..i].all(other => rect.is_clear_of(other))
    expect dots.all(dot => rect.is_clear_of(dot))
    expect rect.nearest(corners[i]).distance(corners[i]) < 120.0

    // The axes have their own numbers to the left and below.
    expect frame.left <= rect.left and rect.right <= frame.width
    expect 0.0 <= rect.top and rect.bottom <= frame.bottom()
  }
}
