// Gives a diagram a compound, or takes it away.
import ./diagram { Compound, Diagram, Flank, Shape, Side, Spot }
import ./units { Share, degree, percent, snap, whole }

// The limits have two eutectics and the compound between them, and all five stay 1% apart.
pub const room_needed = 4 * percent

pub data NoRoom {}

pub fn with_compound(diagram: Diagram) -> Diagram fails NoRoom {
  require not diagram.shape.has_compound()

  claim never panics
  claim succeeds == (whole - diagram.shape.b.limit - diagram.shape.a.limit >= 4 * percent)
  claim if succeeds {
    result.shape.has_compound() and keeps_the_ends(diagram.shape, result.shape)
  }

  var shape = diagram.shape
  (low, high, temperature) = (shape.limit(:a), shape.limit(:b), shape.eutectic(:only).temperature)
  if high - low < room_needed { fail NoRoom {} }
  (cooler, hotter) =
    (min(shape.a.melts_at, shape.b.melts_at), max(shape.a.melts_at, shape.b.melts_at))
  peak = snap((cooler + hotter) / 2, degree).clamp(cooler, hotter)
  shape.middle = :compound(Compound {
    left: Spot { share: quarter_way(low, high, 1), temperature },
    peak: Spot { share: quarter_way(low, high, 2), temperature: peak },
    right: Spot { share: quarter_way(low, high, 3), temperature },
  })

  // A liquidus that's shorter now may be crossed by its solidus, but not if both are straight.
  if is_crossed(shape, :a) {
    shape.a = Flank { ..shape.a, liquidus_bow: 0, solidus_bow: 0 }
  }

  if is_crossed(shape, :b) {
    shape.b = Flank { ..shape.b, liquidus_bow: 0, solidus_bow: 0 }
  }

  Diagram(shape) catch _ { panic("there was room for a compound") }
}

// It's a whole percentage, if there's room to round it.
fn quarter_way(low: Share, high: Share, quarters: Int) -> Share {
  exact = low + (high - low) * quarters / 4
  if high - low >= 2 * room_needed { snap(exact, percent) } else { exact }
}

fn is_crossed(shape: Shape, side: Side) -> Bool {
  shape.solidus(side.slope()).lean() >= shape.liquidus(side.slope()).lean()
}

// The colder eutectic stays, since that one is below both melting points. So there's always room.
pub fn without_compound(diagram: Diagram) -> Diagram {
  require diagram.shape.has_compound()

  claim never panics
  claim not result.shape.has_compound() and keeps_the_ends(diagram.shape, result.shape)

  shape = diagram.shape
  kept = shape.eutectic(shape.compound().colder_eutectic())
  Diagram(Shape { ..shape, middle: :eutectic(kept) }) catch _ {
    panic("a longer liquidus can't be crossed")
  }
}

// The melting points, the limits and the axis are as they were.
spec fn keeps_the_ends(before: Shape, after: Shape) -> Bool {
  (after.a.melts_at, after.a.limit, after.a.cold_limit)
      == (before.a.melts_at, before.a.limit, before.a.cold_limit)
    and (after.b.melts_at, after.b.limit, after.b.cold_limit)
      == (before.b.melts_at, before.b.limit, before.b.cold_limit)
    and (after.cold_temperature, after.floor, after.ceiling)
      == (before.cold_temperature, before.floor, before.ceiling)
}
