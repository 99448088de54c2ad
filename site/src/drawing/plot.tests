import ../rules/diagram { Diagram }
import ../rules/drawn { Dragged }
import ../rules/regions { all_regions, region_at }
import ../rules/systems { Preset }
import ./labels

fn plot_of(diagram: Diagram) -> Plot {
  shape = diagram.shape
  Plot {
    shape,
    frame: Frame {
      width: 564.0,
      height: 472.0,
      left: 50.0,
      floor: shape.floor,
      ceiling: shape.ceiling,
    },
  }
}

test "each boundary is drawn where the rules have it" (
  dragged: Dragged,
  boundary: Boundary,
  side: Side,
  step: u8,
) {
  plot = plot_of(dragged.diagram())
  curve = plot.curve(boundary, side)
  temperature = curve.top - (curve.top - curve.bottom) * Int(step) / 255
  drawn = plot.arc(boundary, side).at(F64(curve.top - temperature) / F64(curve.top - curve.bottom))
  expect drawn.distance(plot.frame.point(side.depth(curve.depth_down(temperature)), temperature))
    < 0.06
}

test "each label of a preset is in the region that it names, or points into it" {
  diagram = each(Preset.all).system().diagram
  plot = plot_of(diagram)
  for region in all_regions {
    inside = (labels.place(plot, region, "L + α") else continue).inside
    expect region_at(diagram, plot.frame.share_at(inside.x), plot.frame.temperature_at(inside.y))
      == region
  }
}
