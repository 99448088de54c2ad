// Finds a place for each region's name.
import ../rules/cooling { widest_slope }
import ../rules/diagram { Solid }
import ../rules/regions { Region, regions_of }
import ../rules/systems { System }
import ../rules/wording { is_pure_solid, region_label }
import ./frame { Frame, Point, nearest }
import ./grips
import ./plot { Plot }
import ./rect { Rect, text_width }
import ./values { corner_values, inward }

fn font_size(is_small: Bool) -> F64 {
  if is_small { 14.0 } else { 18.0 }
}

// A name is written in `rect`. If that isn't in its region, a line joins it to `points_to`, which
// is. A name that would be wider than the plot `is_squeezed` to fit, and one that's short of
// room `is_small`.
pub data Label {
  region: Region,
  text: Text,
  rect: Rect,
  is_small: Bool,
  is_squeezed: Bool,
  points_to: Point?,
}

// Two names that were side by side would read as one, so they keep well apart.
fn are_apart(one: Rect, other: Rect) -> Bool { one.is_clear_of(other.grown(14.0, 3.0)) }

// The liquid goes last, since its short name can most easily make way for the others.
table turn_of(region: Region) -> Int {
  :two_solids(_) => 0
  :slush(_)      => 1
  :solid(_)      => 2
  :liquid        => 3
}

// The room that the sample's dot takes up, with the tie line between `ends` if there are two.
pub fn marker_at(dot: Point, ends: [Point]) -> List<Rect> {
  var marker: List<Rect> = [Rect.around(dot, 20.0, 20.0)]
  if ends is [left, .., right] {
    marker.push(Rect.around(left.toward(right, 0.5), left.distance(right), 10.0))
    for end in ends { marker.push(Rect.around(end, 15.0, 16.0)) }
  }

  marker
}

// Moves those of the `usual` names that the sample's `marker` would cover.
pub fn make_way(system: System, plot: Plot, usual: [Label], marker: [Rect]) -> List<Label> {
  claim every label in result {
    every part in marker { label.rect.is_clear_of(part) }
  }

  if usual.all(label => marker.all(part => label.rect.is_clear_of(part))) { return usual }

  // Those with lines are placed afresh, so that a name that joins them needn't cross one.
  place_names(system, plot, usual: usual.filter(label => label.points_to is none), marker: marker)
}

// A name keeps its `usual` place if that's free. A solid that dissolves nothing gets no name, since
// its region is only the diagram's edge.
pub fn place_names(
  system: System,
  plot: Plot,
  usual: [Label] = [],
  marker: [Rect] = [],
) -> List<Label> {
  // No name runs into another, or into one of the numbers.
  claim every later in 0..result.size {
    every earlier in 0..later { are_apart(result[later].rect, result[earlier].rect) }
  }

  claim every label in result {
    every value in corner_values(plot) { label.rect.is_clear_of(value.rect()) }
  }

  // Nor is one under the sample's dot or tie line.
  claim every label in result {
    every part in marker { label.rect.is_clear_of(part) }
  }

  values = corner_values(plot).map(value => value.rect())
  handles = grips.handles(plot).map(grip => {
    size = if grip is :bend(_, _) { 11.0 } else { 15.0 }
    Rect.around(grip.position(plot), size, size)
  })

  var placed = List<Label>()
  for label in usual {
    room = Room { plot, values, handles, marker, names: placed }
    if room.is_free(label.rect) { placed.push(label) }
  }

  for region in regions_of(plot.shape).sorted_by(turn_of) {
    if placed.any(label => label.region == region) { continue }
    if region is :solid(solid) and is_pure_solid(system, solid) { continue }
    room = Room { plot, values, handles, marker, names: placed }
    label = room.find_place(region, region_label(system, region)) else continue

    // The search only proposes. This is the check that the claims rest on.
    if room.is_free(label.rect) { placed.push(label) }
  }

  placed
}

// A plot, and what's on it so far.
data Room { plot: Plot, values: [Rect], handles: [Rect], marker: [Rect], names: [Label] }

fn Room.is_free(self, rect: Rect) -> Bool {
  @names.all(name => are_apart(rect, name.rect))
    and @values.all(value => rect.is_clear_of(value))
    and @handles.all(handle => rect.is_clear_of(handle))
    and @marker.all(part => rect.is_clear_of(part))
}

// It's free, and no boundary or pointer runs through it either. A β or a γ hangs below its row, and
// a boundary is thick, so those have to keep a little way off.
fn Room.is_blank(self, rect: Rect) -> Bool {
  @is_free(rect)
    and not @plot.cuts(rect.grown(2.0, 4.0))
    and not @names.any(name => name.points_to is some(dot) and is_in_the_way(rect, name.rect, dot))
}

fn is_in_the_way(rect: Rect, name: Rect, dot: Point) -> Bool {
  rect.grown(2.0, 1.0).is_crossed(name.edge_toward(dot), dot)
}

// A name in one size, before it has a place.
fn draft(frame: Frame, region: Region, text: Text, is_small: Bool) -> Label {
  (wanted, widest) = (text_width(text, font_size(is_small)), frame.right() - frame.left - 24.0)
  rect = Rect { left: 0.0, top: 0.0, right: min(wanted, widest), bottom: font_size(is_small) }
  Label { region, text, rect, is_small, is_squeezed: wanted > widest, points_to: none }
}

// The best place is in the region, and the next best is in a roomy neighbor, with a clear line to
// it. Failing those, any free place will do.
fn Room.find_place(self, region: Region, text: Text) -> Label? {
  (frame, heart) = (@plot.frame, heart_of(@plot, region))
  drafts = [false, true].map(is_small => draft(frame, region, text, is_small))

  // Other names are written in the liquid too, and its own mustn't look like a part of those.
  (elbow, reach) = if region == :liquid { (12.0, 96.0) } else { (0.0, 40.0) }
  for label in drafts {
    rect = nearest_rect(frame, heart, label.rect, reach, spot => {
      @plot.region_at(spot.middle()) == region and @is_blank(spot.grown(elbow, elbow))
    }) else continue

    return Label { ..label, rect }
  }

  for (label, may_pass_behind) in [(drafts[0], false), (drafts[1], false), (drafts[1], true)] {
    if @place_beside(label, may_pass_behind) is some(placed) { return placed }
  }

  rect = try nearest_rect(
    frame,
    beside(@plot, region, heart).0,
    drafts[1].rect,
    frame.width,
    spot => { @is_free(spot) and has_room_to_point(spot, heart) },
  )

  Label { ..drafts[1], rect, points_to: heart }
}

// The name's line never crosses another name. Unless it `may_pass_behind` them, it's also clear of
// the numbers, the handles, the sample and the other names' lines.
fn Room.place_beside(self, label: Label, may_pass_behind: Bool) -> Label? {
  obstacles = @names.map(name => name.rect)
    + if may_pass_behind {
      []
    } else {
      @values + (@handles + @marker).map(it => it.grown(-2.0, -1.0))
    }

  leaders = if may_pass_behind {
    []
  } else {
    @names.filter_map(name => name.points_to.map(dot => (name.rect.middle(), dot)))
  }

  dots = dots_in(@plot, label.region)
  (start, host) = beside(@plot, label.region, dots[0])

  // The sample may be in the only place nearby. One that's further off, or past the compound's
  // line, is better than one on a boundary.
  may_roam = may_pass_behind and not @marker.is_empty()
  rect = try nearest_rect(
    @plot.frame,
    start,
    label.rect,
    if may_roam { 128.0 } else { 64.0 },
    spot => {
      under = @plot.region_at(spot.middle())
      (under == host or (may_roam and under is :two_solids(_) and host is :two_solids(_)))
        and @is_blank(spot)
        and clear_dot(spot, dots, obstacles, leaders) is not none
    },
  )

  Label { ..label, rect, points_to: clear_dot(rect, dots, obstacles, leaders) }
}

fn clear_dot(name: Rect, dots: [Point], obstacles: [Rect], leaders: [(Point, Point)]) -> Point? {
  dots.first_where(dot => {
    line = (name.middle(), dot)
    has_room_to_point(name, dot)
      and not obstacles.any(it => is_in_the_way(it, name, dot))
      and not leaders.any(other => straddles(line, other) and straddles(other, line))
  })
}

// Whether a line's ends are on opposite sides of another, however far that's carried on.
fn straddles(line: (Point, Point), other: (Point, Point)) -> Bool {
  (from, to) = other
  sides = [line.0, line.1].map(
    end => (to.x - from.x) * (end.y - from.y) - (to.y - from.y) * (end.x - from.x)
  )
  sides[0] * sides[1] < 0.0
}

fn has_room_to_point(name: Rect, dot: Point) -> Bool { name.nearest(dot).distance(dot) >= 12.0 }

// The line from a dot to its name, as an SVG path. It's broken where it passes a number.
pub fn leader(plot: Plot, name: Rect, dot: Point) -> Text {
  numbers = corner_values(plot).map(value => value.rect().grown(0.0, -2.0))
  end = name.edge_toward(dot)
  pieces = nearest(end.distance(dot) / 3.0)
  var path = "M {dot.text()}"
  for piece in 1..pieces {
    (from, to) =
      (dot.toward(end, F64(piece - 1) / F64(pieces)), dot.toward(end, F64(piece) / F64(pieces)))
    is_hidden = numbers.any(number => number.is_crossed(from, to))
    path += " {if is_hidden { "M" } else { "L" }} {to.text()}"
  }

  path
}

const search_step = 4.0

// Looks outward from `start` in square rings, for a place the size of `like` that's on the plot and
// suits.
fn nearest_rect(
  frame: Frame,
  start: Point,
  like: Rect,
  reach: F64,
  suits: fn(Rect) -> Bool,
) -> Rect? {
  (width, height) = (like.right - like.left, like.bottom - like.top)
  (half_across, half_up) = (width / 2.0 + 2.0, height / 2.0 + 2.0)
  middles = Rect {
    left: frame.left + half_across,
    top: frame.top() + half_up,
    right: frame.right() - half_across,
    bottom: frame.bottom() - half_up,
  }

  center = middles.nearest(start)
  for ring in 0..=(reach / search_step).to_int_clamped(0, 1000) {
    // Along a ring, the places that are straight across or straight up come first.
    for along in 0..=ring {
      for (right, down) in [(ring, along), (along, ring)] {
        for (x, y) in [(right, down), (-right, down), (right, -down), (-right, -down)] {
          middle = Point { x: center.x + search_step * F64(x), y: center.y + search_step * F64(y) }
          rect = Rect.around(middle, width, height)
          if middles.nearest(middle) == middle and suits(rect) { return rect }
        }
      }
    }
  }

  none
}

// A point of a region, where it has the most room for writing.
fn heart_of(plot: Plot, region: Region) -> Point {
  frame = plot.frame
  match region {
    :liquid => {
      slope = widest_slope(plot.shape)
      lowest_peak =
        max(plot.arc(:liquidus, slope).top.y, plot.arc(:liquidus, plot.shape.facing(slope)).top.y)
      Point { x: plot.arc(:liquidus, slope).bottom.x, y: (frame.top() + lowest_peak) / 2.0 }
    }
    :slush(slope) => {
      (solidus, liquidus) = (plot.arc(:solidus, slope), plot.arc(:liquidus, slope))
      down = max(solidus.down_at(solidus.bottom.y - 24.0), 0.76)
      solidus.at(down).toward(liquidus.at(down), 0.5)
    }
    :solid(solid) => {
      solvus = plot.arc(:solvus, solid.slope())
      down = solvus.down_at(solvus.top.y + 52.0)
      border = if down <= 0.75 {
        solvus.at(down)
      } else {
        plot.arc(:solidus, solid.slope()).at(0.7)
      }

      inside_of(plot, solid, border)
    }
    :two_solids(eutectic) => {
      (left, right) = (plot.arc(:solvus, eutectic.slope(:a)), plot.arc(:solvus, eutectic.slope(:b)))
      y = left.top.y + 0.55 * (frame.bottom() - left.top.y)
      Point { x: (left.x_at(y) + right.x_at(y)) / 2.0, y }
    }
  }
}

// The points of a region that a line may end at, from the best.
fn dots_in(plot: Plot, region: Region) -> List<Point> {
  var dots: List<Point> = [heart_of(plot, region)]
  if region is :slush(slope) {
    (solidus, liquidus) = (plot.arc(:solidus, slope), plot.arc(:liquidus, slope))
    for (down, across) in [(0.85, 0.7), (0.55, 0.5)] {
      dots.push(solidus.at(down).toward(liquidus.at(down), across))
    }
  }

  if region is :solid(solid) {
    dots.push(inside_of(plot, solid, plot.arc(:solvus, solid.slope()).at(0.75)))
  }

  dots
}

// Halfway from a point on a solid's border to the diagram's edge.
fn inside_of(plot: Plot, solid: Solid, border: Point) -> Point {
  border.toward(Point { ..border, x: plot.frame.x(plot.shape.pure(solid).share) }, 0.5)
}

// Where to start looking for a place near a cramped region, and the region that it should be in.
fn beside(plot: Plot, region: Region, heart: Point) -> (Point, Region) {
  match region {
    :liquid => (heart, :liquid)
    :slush(slope) => {
      y = max(plot.arc(:liquidus, slope).top.y - 46.0, heart.y - 76.0)
      (Point { x: heart.x + inward(slope.side) * 54.0, y }, :liquid)
    }
    :solid(solid) => (
      Point { ..heart, x: heart.x + inward(solid.slope().side) * 36.0 },
      :two_solids(plot.shape.eutectic_of(solid.slope())),
    )
    :two_solids(eutectic) => (Point { ..heart, y: plot.eutectic(eutectic).y - 48.0 }, :liquid)
  }
}
