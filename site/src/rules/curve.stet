// One sloping boundary of a diagram. It gives a depth for each temperature that it spans, where a
// depth is the distance from one of the diagram's two edges.
import ./units { Share, Temperature }

// A bow of 0 is a straight line, and a positive one does most of its leaning near the top. Past 100
// either way the curve would double back.
pub const max_bow = 90
pub type Bow = Int where -max_bow <= it <= max_bow

// A parabola from the depth `start` at the temperature `top`, down to `end` at `bottom`. Below that
// it runs straight down, which only a solvus is followed far enough to do.
pub data Curve { top: Temperature, bottom: Temperature, start: Share, end: Share, bow: Bow }
  where bottom < top

pub fn Curve.spans(self, temperature: Int) -> Bool { temperature <= @top }

// The exact depth at a temperature is the fraction `numerator(temperature) / denominator()`.
pub fn Curve.denominator(self) -> Int { 100 * (@top - @bottom) * (@top - @bottom) }

pub fn Curve.numerator(self, temperature: Temperature) -> Int {
  require @spans(temperature)

  // The curve never strays beyond its two ends.
  claim min(@start, @end) * @denominator() <= result <= max(@start, @end) * @denominator()
  claim if temperature <= @bottom { result == @end * @denominator() }
  claim if temperature >= @bottom { result == @depth_along(@top - temperature, @top - @bottom) }

  if temperature < @bottom { return @end * @denominator() }
  (above, below) = (@top - temperature, temperature - @bottom)
  travelled = above * (100 * (above + below) + @bow * below)

  // Both the way that has been travelled and the way that's left are products of positive numbers.
  prove travelled >= 0
  prove @denominator() - travelled == below * (100 * (above + below) - @bow * above)
  prove travelled <= @denominator()
  @start * @denominator() + (@end - @start) * travelled
}

// The depth, rounded toward the edge.
pub fn Curve.depth_down(self, temperature: Temperature) -> Share {
  require @spans(temperature)

  claim min(@start, @end) <= result <= max(@start, @end)
  claim if temperature <= @bottom { result == @end }
  claim result * @denominator() <= @numerator(temperature) < (result + 1) * @denominator()

  @numerator(temperature) / @denominator()
}

// The depth, rounded away from the edge.
pub fn Curve.depth_up(self, temperature: Temperature) -> Share {
  require @spans(temperature)

  claim min(@start, @end) <= result <= max(@start, @end)
  claim if temperature <= @bottom { result == @end }
  claim (result - 1) * @denominator() < @numerator(temperature) <= result * @denominator()

  @numerator(temperature).ceil_div(@denominator())
}

// This is positive for a point that's further from the edge than the curve is, and 0 on the curve.
pub spec fn Curve.overshoot(self, depth: Share, temperature: Temperature) -> Int {
  depth * @denominator() - @numerator(temperature)
}

// Rounding never moves a point to the other side of a curve.
pub proof fn rounding_keeps_sides(curve: Curve, depth: Share, temperature: Temperature) {
  require curve.spans(temperature)

  claim (curve.overshoot(depth, temperature) <= 0) == (depth <= curve.depth_down(temperature))
  claim (curve.overshoot(depth, temperature) < 0) == (depth < curve.depth_up(temperature))

  cancel(depth, curve.depth_up(temperature), curve.denominator())
}

// However it's bowed, a curve heads steadily from its start to its end, and so do its rounded
// depths.
pub proof fn never_doubles_back(curve: Curve, warmer: Temperature, colder: Temperature) {
  require curve.top >= warmer >= colder >= curve.bottom

  claim if curve.start <= curve.end {
    curve.depth_down(warmer) <= curve.depth_down(colder)
      and curve.depth_up(warmer) <= curve.depth_up(colder)
  }

  claim if curve.start >= curve.end { curve.depth_down(warmer) >= curve.depth_down(colder) }

  // The bow never outweighs the straight line's slope, so the way travelled only grows. Rounding
  // then keeps that order, whichever way the curve leans.
  slope =
    100 * (curve.top - curve.bottom) + curve.bow * (warmer + colder - curve.top - curve.bottom)
  prove slope >= 0
  travelled = (warmer - colder) * slope
  prove travelled >= 0
  prove curve.numerator(colder) - curve.numerator(warmer) == (curve.end - curve.start) * travelled
  prove if curve.start <= curve.end { curve.numerator(warmer) <= curve.numerator(colder) }
  prove if curve.start >= curve.end { curve.numerator(warmer) >= curve.numerator(colder) }
  cancel(curve.depth_down(warmer), curve.depth_down(colder) + 1, curve.denominator())
  cancel(curve.depth_down(colder), curve.depth_down(warmer) + 1, curve.denominator())
  cancel(curve.depth_up(warmer) - 1, curve.depth_up(colder), curve.denominator())
}

// How steeply the curve leaves its top, on a scale shared by curves that span the same
// temperatures.
pub fn Curve.lean(self) -> Int { (@end - @start) * (100 + @bow) }

// Whether two curves leave the same point, with `inner` nearer to the edge there and at the bottom.
pub fn nests(inner: Curve, outer: Curve) -> Bool {
  (inner.top, inner.bottom, inner.start) == (outer.top, outer.bottom, outer.start)
    and inner.lean() < outer.lean()
    and inner.end < outer.end
}

// Curves that are in order at both ends don't cross or touch anywhere below their top.
pub proof fn nested_curves_never_cross(inner: Curve, outer: Curve, temperature: Temperature) {
  require nests(inner, outer), inner.bottom <= temperature < inner.top

  claim inner.numerator(temperature) < outer.numerator(temperature)
  claim inner.depth_down(temperature) < outer.depth_up(temperature)

  (above, below) = (inner.top - temperature, temperature - inner.bottom)
  gap = below * (outer.lean() - inner.lean()) + 100 * above * (outer.end - inner.end)
  prove gap > 0
  prove outer.numerator(temperature) - inner.numerator(temperature) == above * gap
  prove inner.numerator(temperature) < outer.numerator(temperature)
  cancel(inner.depth_down(temperature), outer.depth_up(temperature), inner.denominator())
}

// A curve that ends nearer to the edge, but leaves their top at a greater lean, is on the far side
// of the other for a while. That may all be within the first tenth of a degree.
pub proof fn a_greater_lean_crosses(inner: Curve, outer: Curve) {
  require inner.start == outer.start, inner.lean() > outer.lean()

  claim inner.depth_along(1, 2_000_000) > outer.depth_along(1, 2_000_000)
}

// The depth at `part / all` of the way down, times `100 * all * all`.
spec fn Curve.depth_along(self, part: Int, all: Int) -> Int {
  100 * all * all * @start + (@end - @start) * part * (100 * all + @bow * (all - part))
}

proof fn cancel(x: Int, y: Int, factor: Int) {
  require factor > 0

  claim (x * factor < y * factor) == (x < y)
}
