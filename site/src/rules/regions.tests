import ./systems { Preset }

const plain = Preset.plain.system().diagram

fn across(temperature: Temperature, compositions: [Share]) -> List<Region> {
  compositions.map(composition => region_at(plain, composition, temperature))
}

test "at 500 °C the boundaries are at 15, 45, 80 and 95%" {
  expect across(5000, [0, 1500, 1501, 4499]) == [:solid(:a), :solid(:a), :slush(:a), :slush(:a)]
  expect across(5000, [4500, 8000, 8001]) == [:liquid, :liquid, :slush(:b)]
  expect across(5000, [9499, 9500]) == [:slush(:b), :solid(:b)]
}

test "at 200 °C the boundaries are at 12 and 94%" {
  expect across(2000, [1200, 1201, 9399, 9400])
    == [:solid(:a), :two_solids(:only), :two_solids(:only), :solid(:b)]
}

test "the eutectic is the last liquid, and a pure substance freezes at its melting point" {
  expect across(4000, [5999, 6000, 6001]) == [:slush(:a), :liquid, :slush(:b)]
  expect across(3999, [6000]) == [:two_solids(:only)]
  expect across(8000, [0]) == [:liquid] and across(7999, [0]) == [:solid(:a)]
}
