import json
import ./drawn { Dragged }
import ./systems { Preset, System }

const plain = Preset.plain.system().diagram.shape

fn with_eutectic(share: Share, temperature: Temperature) -> Shape {
  Shape { ..plain, middle: :eutectic(Spot { share, temperature }) }
}

test "every preset is legal, and reads back from JSON" {
  system = each(Preset.all).system()
  expect json.decode<System>(json.encode(system)) == system
}

test "the eutectic stays a degree below both melting points, and above the floor and the cold limits" {
  expect with_eutectic(6000, 5990).fault() is none
  expect with_eutectic(6000, 5991).fault() == :melts_below_eutectic(:b)
  expect with_eutectic(6000, 9).fault() == :below_floor(:only)
  expect Shape { ..plain, cold_temperature: 3990 }.fault() is none
  expect Shape { ..plain, cold_temperature: 3991 }.fault() == :below_cold_limits(:only)
  expect Shape { ..plain, ceiling: 8009 }.fault() == :above_ceiling(:a)
}

test "the eutectic stays between the two solubility limits" {
  expect with_eutectic(2100, 4000).fault() is none
  expect with_eutectic(2099, 4000).fault() == :limit_meets_eutectic(:a)
  expect with_eutectic(8901, 4000).fault() == :limit_meets_eutectic(:b)
}

test "bent curves may not cross, even though their ends are in order" {
  bent = Flank { ..plain.a, liquidus_bow: -50, solidus_bow: 49 }
  expect Shape { ..plain, a: bent }.fault() is none
  crossed = Flank { ..bent, solidus_bow: 50 }
  expect Shape { ..plain, a: crossed }.fault() == :solidus_crosses_liquidus(:a)
}

test "a solid may not dissolve more as it cools" {
  expect Shape { ..plain, b: Flank { ..plain.b, cold_limit: 1000 } }.fault() is none
  leaning = Flank { ..plain.b, cold_limit: 1001 }
  expect Shape { ..plain, b: leaning }.fault() == :dissolves_more_when_cold(:b)
}

test "an illegal diagram can't be read from JSON" {
  text = json.encode(Preset.plain.system())
  crossed = text.replace(`"eutectic_share":6000`, `"eutectic_share":1000`)
  expect json.try_decode<System>(crossed) is none
}

test "any diagram reads back from JSON" (dragged: Dragged) {
  system = dragged.system()
  expect json.decode<System>(json.encode(system)) == system
}
