import ./diagram { Spot }
import ./systems { Preset }

const plain = Preset.plain.system().diagram

// Where a number gets to when it slides toward a wish, and what stopped it.
pub fn outcome(diagram: Diagram, setting: Setting, wish: Wish) -> (Int, Fault?) {
  moved = slide(diagram, setting, wish)
  (value_of(moved.diagram.shape, setting), moved.stopped_by)
}

test "a legal move goes all the way, and changes nothing else" {
  moved = slide(plain, :eutectic_share(:only), 4500)
  expect moved.stopped_by is none
  expect moved.diagram.shape
    == Shape { ..plain.shape, middle: :eutectic(Spot { share: 4500, temperature: 4000 }) }
}

test "an illegal move stops at the last legal value, for the first reason that it meets" {
  expect outcome(plain, :eutectic_temperature(:only), 9000)
    == (5990, some(:melts_below_eutectic(:b)))
  expect outcome(plain, :melting_point(:a), -9000) == (4010, some(:melts_below_eutectic(:a)))
  expect outcome(plain, :melting_point(:b), 99_000) == (9990, some(:above_ceiling(:b)))
  expect outcome(plain, :limit(:b), -500) == (6100, some(:limit_meets_eutectic(:b)))
  expect outcome(plain, :limit(:b), 10_500) == (10_000, some(:share_out_of_range))
  expect outcome(plain, :cold_limit(:a), 5000) == (2000, some(:dissolves_more_when_cold(:a)))
  expect outcome(plain, :liquidus_bow(:a), -200) == (-66, some(:solidus_crosses_liquidus(:a)))
  expect outcome(plain, :solvus_bow(:a), 200) == (90, some(:doubles_back))
}

test "a limit pushes the foot of its solvus toward the edge" {
  expect changed(plain, :limit(:a), 150).shape.a.cold_limit == 150
  expect changed(plain, :limit(:a), 500).shape.a.cold_limit == 400
}

test "a typed temperature makes room for itself, and an illegal value is refused" {
  expect typed(plain, :melting_point(:a), 15_380).shape.ceiling == 15_880
  expect typed(plain, :melting_point(:a), 9000).shape.ceiling == 10_000
  expect typed(plain, :eutectic_temperature(:only), -2500).shape.floor == -2730
  expect typed(plain, :eutectic_temperature(:only), -2500).shape.cold_temperature == -2730
  expect typed(plain, :eutectic_temperature(:only), 10).shape.cold_temperature == 0
  expect typed(plain, :eutectic_temperature(:only), 9).shape.cold_temperature == -491
  expect typed(plain, :melting_point(:a), 3000) fails :melts_below_eutectic(:a)
  expect typed(plain, :eutectic_temperature(:only), -3000) fails :temperature_out_of_range
}
