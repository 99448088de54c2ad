import ../rules/drawn { Dragged, system_of }
import ../rules/mixture { settle }
import ../rules/systems { Preset }
import ../rules/units { whole }
import ./grips { Grip, handles }
import ./labels { SizeIndex, plot_for }

// The point that each number belongs to, in the order that they're written.
fn owners(plot: Plot) -> List<Point> {
  var found = List<Point>()
  for side in Side.all {
    found.push(Grip.melting_point(side).position(plot))
    if plot.shape.flank(side).limit > 0 { found.push(Grip.limit(side).position(plot)) }
    depth = plot.shape.solvus(side.slope()).depth_down(plot.shape.floor)
    if depth > 0 {
      found.push(plot.frame.point(side.depth(depth), plot.shape.floor))
    }
  }

  if plot.shape.has_compound() { found.push(plot.at(plot.shape.compound().peak)) }
  found + plot.shape.eutectics().map(eutectic => plot.eutectic(eutectic))
}

test "on any diagram, each corner has its number near it, with nothing written or drawn over it" (
  dragged: Dragged,
  size: SizeIndex,
) {
  plot = plot_for(dragged.system(), size)
  (frame, points) = (plot.frame, owners(plot))

  // A line of these figures is 14 high, and a handle is 13 across.
  inked = corner_values(plot).map(value => value.rect().grown(0.0, -2.0))
  dots = handles(plot).map(grip => Rect.around(grip.position(plot), 13.0, 13.0))
  expect inked.size == points.size
  for i, rect in inked {
    expect inked[..i].all(other => rect.is_clear_of(other))
    expect dots.all(dot => rect.is_clear_of(dot))
    expect rect.nearest(points[i]).distance(points[i]) < 120.0

    // The axes have their own numbers to the left and below.
    expect frame.left <= rect.left and rect.right <= frame.width
    expect 0.0 <= rect.top and rect.bottom <= frame.bottom()
  }
}

test "a number at the bottom of the axis is where the tie line there ends" (dragged: Dragged) {
  diagram = dragged.diagram()
  plot = plot_for(system_of(diagram), 1)
  coldest = Side.all.map(
    side => settle(diagram, diagram.shape.foot(side.slope()).share, diagram.shape.floor)
  )
  ends = [coldest[0].left.composition, coldest[1].right.composition].filter(end => 0 < end < whole)
  printed = corners(plot).filter(corner => (corner.at.y - plot.frame.bottom()).abs() < 1e-6)
  expect printed.map(corner => corner.text) == ends.map(end => share_text(end))
}

test "on each example, no boundary runs through a number, and each is on its own side of the compound" {
  plot = plot_for(each(Preset.all).system(), each(0..3))
  for i, value in corner_values(plot) {
    expect not plot.cuts(value.rect().grown(0.0, -2.0))
    if plot.shape.has_compound() {
      line = Grip.peak.position(plot).x
      expect (value.at.x - line) * (owners(plot)[i].x - line) >= 0.0
    }
  }
}
