// Gives each region's name a place, in turn. room.stet does the search for one name.
import ../rules/regions { Region, regions_of }
import ../rules/systems { System }
import ../rules/wording { is_pure_solid, region_label }
import ./frame { Point }
import ./grips
import ./plot { Plot }
import ./rect { Rect }
import ./room { Room, are_apart }
import ./values { corner_values }

// A name is written in `rect`. If that isn't in its region, a leader joins it to `points_to`,
// which is. A name that would be wider than the plot `is_squeezed` to fit, and one that's short
// of room `is_small`.
pub data Label {
  region: Region,
  text: Text,
  rect: Rect,
  is_small: Bool,
  is_squeezed: Bool,
  points_to: Point?,
}

// The liquid goes last, since its short name can most easily make way for the others.
table turn_of(region: Region) -> Int {
  :two_solids(_) => 0
  :slush(_)      => 1
  :solid(_)      => 2
  :liquid        => 3
}

// The room that the sample's dot takes up, with the tie line between `ends` if there are two. Each
// part's is the size that views/marker.stet draws it at, with a small gap all round.
pub fn marker_at(dot: Point, ends: [Point]) -> List<Rect> {
  var marker: List<Rect> = [Rect.around(dot, 20.0, 20.0)]
  if ends is [left, .., right] {
    marker.push(Rect.around(left.toward(right, 0.5), left.distance(right), 10.0))
    for end in ends { marker.push(Rect.around(end, 15.0, 16.0)) }
  }

  marker
}

// Moves those of the `usual` names that the sample's `marker` would cover.
pub fn make_way(system: System, plot: Plot, usual: [Label], marker: [Rect]) -> List<Label> {
  claim every label in result {
    every part in marker { label.rect.is_clear_of(part) }
  }

  if usual.all(label => marker.all(part => label.rect.is_clear_of(part))) { return usual }

  // Those with leaders are placed afresh, so that a name that joins them needn't cross one.
  place_names(system, plot, usual: usual.filter(label => label.points_to is none), marker: marker)
}

// A name keeps its `usual` place if that's free. A solid that dissolves nothing gets no name, since
// its region is only the diagram's edge.
pub fn place_names(
  system: System,
  plot: Plot,
  usual: [Label] = [],
  marker: [Rect] = [],
) -> List<Label> {
  // No name runs into another, or into one of the numbers.
  claim every later in 0..result.size {
    every earlier in 0..later { are_apart(result[later].rect, result[earlier].rect) }
  }

  claim every label in result {
    every value in corner_values(plot) { label.rect.is_clear_of(value.rect()) }
  }

  // Nor is one under the sample's dot or tie line.
  claim every label in result {
    every part in marker { label.rect.is_clear_of(part) }
  }

  values = corner_values(plot).map(value => value.rect())

  // A bend's handle is drawn smaller than a corner's.
  handles = grips.handles(plot).map(grip => {
    size = if grip is :bend(_, _) { 11.0 } else { 15.0 }
    Rect.around(grip.position(plot), size, size)
  })

  var placed = List<Label>()
  for label in usual {
    room = Room { plot, values, handles, marker, names: placed }
    if room.is_free(label.rect) { placed.push(label) }
  }

  for region in regions_of(plot.shape).sorted_by(turn_of) {
    if placed.any(label => label.region == region) { continue }
    if region is :solid(solid) and is_pure_solid(system, solid) { continue }
    room = Room { plot, values, handles, marker, names: placed }
    label = room.find_place(region, region_label(system, region)) else continue

    // The search only proposes. This is the check that the claims rest on.
    if room.is_free(label.rect) { placed.push(label) }
  }

  placed
}
