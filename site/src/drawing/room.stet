// Searches a plot for room to write one region's name. Distances are in the picture's units.
import ../rules/regions { Region }
import ./frame { Frame, Point }
import ./labels { Label }
import ./landmarks { beside, dots_in, heart_of }
import ./leaders { clear_dot, has_room_to_point, is_in_the_way }
import ./line { Line }
import ./plot { Plot }
import ./rect { Rect, text_width }

// A plot, and what's on it so far. `values` are its numbers, and `marker` is the sample.
pub data Room { plot: Plot, values: [Rect], handles: [Rect], marker: [Rect], names: [Label] }

// Two names that were side by side would read as one, so they keep well apart.
pub fn are_apart(one: Rect, other: Rect) -> Bool { one.is_clear_of(other.grown(14.0, 3.0)) }

pub fn Room.is_free(self, rect: Rect) -> Bool {
  @names.all(name => are_apart(rect, name.rect))
    and @values.all(value => rect.is_clear_of(value))
    and @handles.all(handle => rect.is_clear_of(handle))
    and @marker.all(part => rect.is_clear_of(part))
}

// It's free, and no boundary or leader runs through it either. A β or a γ hangs below its row, and
// a boundary is thick, so those have to keep a little way off.
fn Room.is_blank(self, rect: Rect) -> Bool {
  @is_free(rect)
    and not @plot.cuts(rect.grown(2.0, 4.0))
    and not @names.any(name => name.points_to is some(dot) and is_in_the_way(rect, name.rect, dot))
}

// Tries each kind of place, from the best to the worst.
pub fn Room.find_place(self, region: Region, text: Text) -> Label? {
  large = draft(@plot.frame, region, text, is_small: false)
  small = draft(@plot.frame, region, text, is_small: true)
  @place_inside(large)
    else @place_inside(small)
    else @place_beside(large, :tidy)
    else @place_beside(small, :tidy)
    else @place_beside(small, if @marker.is_empty() { :crowded } else { :displaced })
    else @place_anywhere(small)
}

const large_font = 18.0
const small_font = 14.0

// A name that's squeezed to fit leaves this much of the plot's width spare.
const spare_width = 24.0

// A name in one size, before it has a place.
fn draft(frame: Frame, region: Region, text: Text, is_small: Bool = false) -> Label {
  font_size = if is_small { small_font } else { large_font }
  (wanted, widest) = (text_width(text, font_size), frame.right() - frame.left - spare_width)
  rect = Rect { left: 0.0, top: 0.0, right: min(wanted, widest), bottom: font_size }
  Label { region, text, rect, is_small, is_squeezed: wanted > widest, points_to: none }
}

// A region only gets narrower away from its heart, so the search stops about two rows from there.
const inside_reach = 40.0

// Other names are written in the liquid too, and its own mustn't look like a part of those. So it
// keeps a margin, and may have to look further for that.
const liquid_margin = 12.0
const liquid_reach = 96.0

fn Room.place_inside(self, label: Label) -> Label? {
  (margin, reach) = if label.region == :liquid {
    (liquid_margin, liquid_reach)
  } else {
    (0.0, inside_reach)
  }

  rect = try nearest_rect(@plot.frame, heart_of(@plot, label.region), label.rect, reach, spot => {
    @plot.region_at(spot.middle()) == label.region and @is_blank(spot.grown(margin, margin))
  })

  Label { ..label, rect }
}

// What a name may do when it's written in a neighboring region. Its leader never crosses another
// name, and a `tidy` one doesn't pass behind a number, a handle, the sample or a leader either. The
// `reach` keeps a leader short enough to follow. But the sample may have `displaced` a name from
// the only place nearby, and one that's twice as far, or past the compound's line, is better than
// one on a boundary.
table Leeway | passes_behind: Bool | reach: F64 | crosses_compound: Bool {
  tidy       | false               | 64.0       | false
  crowded    | true                | 64.0       | false
  displaced  | true                | 128.0      | true
}

fn Room.place_beside(self, label: Label, leeway: Leeway) -> Label? {
  var obstacles = @names.map(name => name.rect), other_leaders = List<Line>()
  if not leeway.passes_behind {
    // A handle's room and the sample's have a gap already, so they don't need a leader's too.
    obstacles += @values + (@handles + @marker).map(it => it.grown(-2.0, -1.0))
    other_leaders =
      @names.filter_map(name => name.points_to.map(to => Line { from: name.rect.middle(), to }))
  }

  dots = dots_in(@plot, label.region)
  (start, host) = beside(@plot, label.region, dots[0])
  may_change_sides = leeway.crosses_compound and host is :two_solids(_)
  rect = try nearest_rect(@plot.frame, start, label.rect, leeway.reach, spot => {
    under = @plot.region_at(spot.middle())
    (under == host or (may_change_sides and under is :two_solids(_)))
      and @is_blank(spot)
      and clear_dot(spot, dots, obstacles, other_leaders) is not none
  })

  Label { ..label, rect, points_to: clear_dot(rect, dots, obstacles, other_leaders) }
}

// Any free place on the plot, even one on a boundary.
fn Room.place_anywhere(self, label: Label) -> Label? {
  heart = heart_of(@plot, label.region)
  (start, _) = beside(@plot, label.region, heart)
  rect = try nearest_rect(@plot.frame, start, label.rect, @plot.frame.width, spot => {
    @is_free(spot) and has_room_to_point(spot, heart)
  })

  Label { ..label, rect, points_to: heart }
}

// The places that are tried are this far apart.
const search_step = 4.0

// A name stays this far inside the plot's outline.
const edge_gap = 2.0

// Looks outward from `start` in square rings, for a place the size of `like` that's on the plot and
// suits.
fn nearest_rect(
  frame: Frame,
  start: Point,
  like: Rect,
  reach: F64,
  suits: fn(Rect) -> Bool,
) -> Rect? {
  (width, height) = (like.right - like.left, like.bottom - like.top)
  (half_across, half_up) = (width / 2.0 + edge_gap, height / 2.0 + edge_gap)
  middles = Rect {
    left: frame.left + half_across,
    top: frame.top() + half_up,
    right: frame.right() - half_across,
    bottom: frame.bottom() - half_up,
  }

  center = middles.nearest(start)
  for ring in 0..=(reach / search_step).to_int_clamped(0, 1000) {
    // Along a ring, the places that are straight across or straight up come first.
    for along in 0..=ring {
      for (right, down) in [(ring, along), (along, ring)] {
        for (x, y) in [(right, down), (-right, down), (right, -down), (-right, -down)] {
          middle = Point { x: center.x + search_step * F64(x), y: center.y + search_step * F64(y) }
          rect = Rect.around(middle, width, height)
          if middles.nearest(middle) == middle and suits(rect) { return rect }
        }
      }
    }
  }

  none
}
