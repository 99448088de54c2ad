// Finds a place for each region's name.
import ../rules/cooling { widest_slope }
import ../rules/regions { Region, regions_of }
import ../rules/systems { System }
import ../rules/wording { is_pure_solid, region_label }
import ./frame { Frame, Point, nearest }
import ./grips
import ./plot { Plot }
import ./rect { Rect, text_width }
import ./values { corner_values, inward }

const font_size = 18.0

// A name is written in `rect`. If that isn't in its region, a line joins it to `points_to`, which
// is. A name that would be wider than the plot `is_squeezed` to fit.
pub data Label { region: Region, text: Text, rect: Rect, is_squeezed: Bool, points_to: Point? }

// Two names that were side by side would read as one, so they keep well apart.
fn are_apart(one: Rect, other: Rect) -> Bool { one.is_clear_of(other.grown(14.0, 3.0)) }

// The liquid goes last, since its short name can most easily make way for the others.
table turn_of(region: Region) -> Int {
  :two_solids(_) => 0
  :slush(_)      => 1
  :solid(_)      => 2
  :liquid        => 3
}

// A solid that dissolves nothing gets no name, since its region is only the diagram's edge.
pub fn place_names(system: System, plot: Plot) -> List<Label> {
  // No name runs into another, or into one of the numbers.
  claim every later in 0..result.size {
    every earlier in 0..later { are_apart(result[later].rect, result[earlier].rect) }
  }

  claim every label in result {
    every value in corner_values(plot) { label.rect.is_clear_of(value.rect()) }
  }

  values = corner_values(plot).map(value => value.rect())
  handles = grips.handles(plot).map(grip => Rect.around(grip.position(plot), 15.0, 15.0))
  var placed = List<Label>()
  for region in regions_of(plot.shape).sorted_by(turn_of) {
    if region is :solid(solid) and is_pure_solid(system, solid) { continue }
    room = Room { plot, values, handles, names: placed }
    label = room.find_place(region, region_label(system, region)) else continue

    // The search only proposes. This is the check that the claims rest on.
    if room.is_free(label.rect) { placed.push(label) }
  }

  placed
}

// A plot, and what's on it so far.
data Room { plot: Plot, values: [Rect], handles: [Rect], names: [Label] }

fn Room.is_free(self, rect: Rect) -> Bool {
  @names.all(name => are_apart(rect, name.rect))
    and @values.all(value => rect.is_clear_of(value))
    and @handles.all(handle => rect.is_clear_of(handle))
}

// It's free, and no boundary or pointer runs through it either.
fn Room.is_blank(self, rect: Rect) -> Bool {
  @is_free(rect)
    and not @plot.cuts(rect)
    and not @names.any(name => name.points_to is some(dot) and is_in_the_way(rect, name.rect, dot))
}

fn is_in_the_way(rect: Rect, name: Rect, dot: Point) -> Bool {
  rect.grown(2.0, 1.0).is_crossed(name.nearest(dot), dot)
}

// The best place is in the region, and the next best is in a roomy neighbor, with a clear line to
// it. Failing those, any free place will do.
fn Room.find_place(self, region: Region, text: Text) -> Label? {
  (frame, heart) = (@plot.frame, heart_of(@plot, region))
  (wanted, widest) = (text_width(text, font_size), frame.right() - frame.left - 24.0)
  (width, is_squeezed) = (min(wanted, widest), wanted > widest)

  // Other names are written in the liquid too, and its own mustn't look like a part of those.
  (elbow, reach) = if region == :liquid { (12.0, 96.0) } else { (0.0, 40.0) }
  inside = nearest_rect(frame, heart, width, reach, rect => {
    @is_blank(rect.grown(elbow, elbow)) and @plot.region_at(rect.middle()) == region
  })

  if inside is some(rect) {
    return Label { region, text, rect, is_squeezed, points_to: none }
  }

  (start, host) = beside(@plot, region, heart)
  for may_pass_numbers in [false, true] {
    rect = nearest_rect(frame, start, width, 64.0, spot => {
      @is_blank(spot)
        and @plot.region_at(spot.middle()) == host
        and @can_point(spot, heart, may_pass_numbers)
    }) else continue

    return Label { region, text, rect, is_squeezed, points_to: heart }
  }

  rect = try nearest_rect(frame, start, width, frame.width, spot => {
    @is_free(spot) and has_room_to_point(spot, heart)
  })

  Label { region, text, rect, is_squeezed, points_to: heart }
}

fn has_room_to_point(name: Rect, dot: Point) -> Bool { name.nearest(dot).distance(dot) >= 12.0 }

fn Room.can_point(self, name: Rect, dot: Point, may_pass_numbers: Bool) -> Bool {
  has_room_to_point(name, dot)
    and (may_pass_numbers or not @values.any(value => is_in_the_way(value, name, dot)))
    and not @names.any(other => is_in_the_way(other.rect, name, dot))
}

// The line from a dot to its name, as an SVG path. It's broken where it passes a number.
pub fn leader(plot: Plot, name: Rect, dot: Point) -> Text {
  numbers = corner_values(plot).map(value => value.rect().grown(0.0, -2.0))
  end = name.nearest(dot)
  pieces = nearest(end.distance(dot) / 3.0)
  var path = "M {dot.text()}"
  for piece in 1..pieces {
    (from, to) =
      (dot.toward(end, F64(piece - 1) / F64(pieces)), dot.toward(end, F64(piece) / F64(pieces)))
    is_hidden = numbers.any(number => number.is_crossed(from, to))
    path += " {if is_hidden { "M" } else { "L" }} {to.text()}"
  }

  path
}

const search_step = 4.0

// Looks outward from `start` in square rings, for a line of writing that's on the plot and suits.
fn nearest_rect(
  frame: Frame,
  start: Point,
  width: F64,
  reach: F64,
  suits: fn(Rect) -> Bool,
) -> Rect? {
  (half_across, half_up) = (width / 2.0 + 2.0, font_size / 2.0 + 2.0)
  middles = Rect {
    left: frame.left + half_across,
    top: frame.top() + half_up,
    right: frame.right() - half_across,
    bottom: frame.bottom() - half_up,
  }

  center = middles.nearest(start)
  for ring in 0..=(reach / search_step).to_int_clamped(0, 1000) {
    // Along a ring, the places that are straight across or straight up come first.
    for along in 0..=ring {
      for (right, down) in [(ring, along), (along, ring)] {
        for (x, y) in [(right, down), (-right, down), (right, -down), (-right, -down)] {
          middle = Point { x: center.x + search_step * F64(x), y: center.y + search_step * F64(y) }
          rect = Rect.around(middle, width, font_size)
          if middles.nearest(middle) == middle and suits(rect) { return rect }
        }
      }
    }
  }

  none
}

// A point of a region, where it has the most room for writing.
fn heart_of(plot: Plot, region: Region) -> Point {
  frame = plot.frame
  match region {
    :liquid => {
      slope = widest_slope(plot.shape)
      lowest_peak =
        max(plot.arc(:liquidus, slope).top.y, plot.arc(:liquidus, plot.shape.facing(slope)).top.y)
      Point { x: plot.arc(:liquidus, slope).bottom.x, y: (frame.top() + lowest_peak) / 2.0 }
    }
    :slush(slope) => {
      (solidus, liquidus) = (plot.arc(:solidus, slope), plot.arc(:liquidus, slope))
      down = max(solidus.down_at(solidus.bottom.y - 24.0), 0.76)
      solidus.at(down).toward(liquidus.at(down), 0.5)
    }
    :solid(solid) => {
      solvus = plot.arc(:solvus, solid.slope())
      down = solvus.down_at(solvus.top.y + 52.0)
      border = if down <= 0.75 {
        solvus.at(down)
      } else {
        plot.arc(:solidus, solid.slope()).at(0.7)
      }

      border.toward(Point { ..border, x: frame.x(plot.shape.pure(solid).share) }, 0.5)
    }
    :two_solids(eutectic) => {
      (left, right) = (plot.arc(:solvus, eutectic.slope(:a)), plot.arc(:solvus, eutectic.slope(:b)))
      y = left.top.y + 0.55 * (frame.bottom() - left.top.y)
      Point { x: (left.x_at(y) + right.x_at(y)) / 2.0, y }
    }
  }
}

// Where to start looking for a place near a cramped region, and the region that it should be in.
fn beside(plot: Plot, region: Region, heart: Point) -> (Point, Region) {
  match region {
    :liquid => (heart, :liquid)
    :slush(slope) => {
      y = max(plot.arc(:liquidus, slope).top.y - 46.0, heart.y - 76.0)
      (Point { x: heart.x + inward(slope.side) * 54.0, y }, :liquid)
    }
    :solid(solid) => (
      Point { ..heart, x: heart.x + inward(solid.slope().side) * 36.0 },
      :two_solids(plot.shape.eutectic_of(solid.slope())),
    )
    :two_solids(eutectic) => (Point { ..heart, y: plot.eutectic(eutectic).y - 48.0 }, :liquid)
  }
}
