import ../rules/cooling { Instant, Sample }
import ../rules/ledger { weigh }
import ../rules/units { Temperature, whole }
import ../rules/drawn { Distance, Dragged }
import ../rules/editing { Setting }
import ../rules/regions { region_at, regions_of }
import ../rules/systems { Name, Preset }
import ./frame { Frame }
import ./leaders { leader }
import ./line { Line }

// A phone's, a desktop's and the worksheet's.
const sizes = [(380.0, 400.0, 40.0), (580.0, 500.0, 46.0), (680.0, 440.0, 46.0)]

pub fn plot_for(system: System, size: Int) -> Plot {
  (shape, (width, height, left)) = (system.diagram.shape, sizes[size])
  Plot { shape, frame: Frame { width, height, left, floor: shape.floor, ceiling: shape.ceiling } }
}

// The pieces of a path that are drawn.
fn strokes(path: Str) -> List<(Point, Point)> {
  var found = List<(Point, Point)>(), pen = Point { x: 0.0, y: 0.0 }
  for words in path.split(' ').list().chunks(3) {
    [some(x), some(y)] = words[1..].map(word => word.to_float()) else panic("{path} isn't a path")
    if words[0] == "L" { found.push((pen, Point { x, y })) }
    pen = Point { x, y }
  }

  found
}

test "on each example, a name is in its region or points into it, and no line comes near writing" {
  system = each(Preset.all).system()
  plot = plot_for(system, each(0..sizes.size))
  labels = place_names(system, plot)
  writing = labels.map(label => label.rect)
    + corner_values(plot).map(value => value.rect().grown(0.0, -3.0))
  for label in labels {
    point = label.points_to else label.rect.middle()
    (share, temperature) = (plot.frame.share_at(point.x), plot.frame.temperature_at(point.y))
    expect region_at(system.diagram, share, temperature) == label.region
    expect not plot.cuts(label.rect.grown(2.0, 4.0))
    dot = label.points_to else continue

    // A name with liquid in it would mislead below the eutectic line, or in the other slush.
    host = plot.region_at(label.rect.middle())
    expect if label.region is :slush(_) { host == :liquid } else { host is :two_solids(_) }
    drawn = strokes(leader(plot, label.rect, dot))
    expect drawn[0].0.distance(dot) < 0.1
    end = drawn[drawn.size - 1].1
    expect end.distance(label.rect.nearest(end)) < 4.0

    // The line is unbroken, and passes behind no writing and no handle.
    expect not writing.any(rect => rect.is_crossed(dot, end))
    for grip in grips.handles(plot) {
      radius = if grip is :bend(_, _) { 4.65 } else { 7.0 }
      expect drawn.all(((from, _)) => from.distance(grip.position(plot)) > radius)
    }
  }
}

test "on an example that's given a compound, no two names' lines cross" {
  preset = each(Preset.all)
  system = System {
    ..preset.system(),
    diagram: Dragged { preset, gains_compound: true, moves: [] }.diagram(),
  }

  lines = place_names(system, plot_for(system, each(0..sizes.size))).filter_map(label => {
    label.points_to.map(dot => (label.rect.edge_toward(dot), dot))
  })

  for i, (from, to) in lines {
    for step in 0..=50 {
      spot = Rect.around(from.toward(to, F64(step) / 50.0), 3.0, 3.0)
      expect not lines[..i].any(other => spot.is_crossed(other.0, other.1))
    }
  }
}

pub type SizeIndex = Int where 0 <= it < 3

test "on any diagram, each region has its own name, which is in it or points into it" (
  dragged: Dragged,
  size: SizeIndex,
  is_long: Bool,
) {
  names: (Name, Name) = if is_long { ("WWWWWWWWWWWW", "MMMMMMMMMMMM") } else { ("Pb", "Sn") }
  system = System { name_a: names.0, name_b: names.1, diagram: dragged.diagram() }
  (plot, shape) = (plot_for(system, size), system.diagram.shape)
  labels = place_names(system, plot)
  for region in regions_of(shape) {
    is_only_an_edge = region is :solid(solid) and shape.flank(solid.slope().side).limit == 0
    expect labels.count(label => label.region == region) == if is_only_an_edge { 0 } else { 1 }
  }

  for label in labels {
    expect label.text == region_label(system, label.region)
    expect plot.region_at(label.points_to else label.rect.middle()) == label.region
    expect label.points_to is not none or not plot.cuts(label.rect)
    expect plot.frame.left < label.rect.left and label.rect.right < plot.frame.right()
    expect plot.frame.top() < label.rect.top and label.rect.bottom < plot.frame.bottom()
  }
}

test "a solid that has no width below its cold limit is pointed to where it has some" {
  moves: List<(Setting, Distance)> = [(:floor, -3320), (:limit(:a), 1)]
  diagram = Dragged { preset: :diopside_anorthite, moves }.diagram()
  system = System { name_a: "Di", name_b: "An", diagram }
  plot = plot_for(system, 0)
  label = place_names(system, plot).first_where(it => it.region == :solid(:a))
  expect label?.points_to.map(dot => plot.region_at(dot)) == :solid(:a)
}

fn tie_ends(plot: Plot, sample: Sample, temperature: Temperature) -> List<Point> {
  ends = weigh(sample.mixture(Instant { temperature })).map(entry => entry.composition).sorted()
  ends.map(end => plot.frame.point(end, temperature))
}

fn marker_for(plot: Plot, sample: Sample, temperature: Temperature) -> List<Rect> {
  marker_at(plot.frame.point(sample.overall, temperature), tie_ends(plot, sample, temperature))
}

// Each region keeps its name, which is off the marker, and is in the region or points into it.
fn expect_way_made(plot: Plot, usual: [Label], labels: [Label], marker: [Rect]) {
  expect labels.size == usual.size
  for before in usual {
    label = labels.first_where(it => it.region == before.region) else panic("a name has gone")
    expect label.text == before.text and marker.all(part => part.is_clear_of(label.rect))
    expect plot.region_at(label.points_to else label.rect.middle()) == label.region
    if before.points_to is none and marker.all(part => part.is_clear_of(before.rect)) {
      expect label == before
    }
  }
}

test "wherever the sample is on an example, the names make way, and keep off the boundaries" {
  set_time_limit(120s)
  system = each(Preset.all).system()
  (plot, shape) = (plot_for(system, each(0, 1)), system.diagram.shape)
  usual = place_names(system, plot)
  var moves = 0
  for overall in 0..=whole by 500 {
    for step in 0..=50 {
      temperature = shape.floor + (shape.ceiling - shape.floor) * step / 50
      sample = Sample { diagram: system.diagram, overall }
      marker = marker_for(plot, sample, temperature)
      labels = make_way(system, plot, usual, marker)
      expect_way_made(plot, usual, labels, marker)

      // This goes by what's drawn, and not by the room that's kept for it.
      (dot, ends) = (plot.frame.point(overall, temperature), tie_ends(plot, sample, temperature))
      for label in labels {
        expect label.rect.nearest(dot).distance(dot) >= 7.5
        expect ends.all(end => label.rect.nearest(end).distance(end) >= 5.6)
        expect not label.rect.grown(1.5, 1.5).is_crossed(ends[0], ends[ends.size - 1])
      }

      if labels == usual { continue }
      moves += 1
      lines =
        labels.filter_map(it => it.points_to.map(to => Line { from: it.rect.edge_toward(to), to }))
      for i, line in lines { expect not lines[..i].any(other => line.crosses(other)) }

      for label in labels {
        expect not plot.cuts(label.rect.grown(2.0, 4.0))
        if label.region is :slush(_) and label.points_to is not none {
          expect plot.region_at(label.rect.middle()) == :liquid
        }
      }
    }
  }

  expect moves > 50
}

test "on any diagram, a name that the sample is put on finds another place" (
  dragged: Dragged,
  size: SizeIndex,
  is_long: Bool,
  pick: u8,
) {
  set_time_limit(120s)
  names: (Name, Name) = if is_long { ("WWWWWWWWWWWW", "MMMMMMMMMMMM") } else { ("Pb", "Sn") }
  system = System { name_a: names.0, name_b: names.1, diagram: dragged.diagram() }
  plot = plot_for(system, size)
  usual = place_names(system, plot)
  at = usual[pick % usual.size].rect.middle()
  sample = Sample { diagram: system.diagram, overall: plot.frame.share_at(at.x) }
  marker = marker_for(plot, sample, plot.frame.temperature_at(at.y))
  expect_way_made(plot, usual, make_way(system, plot, usual, marker), marker)
}
