import ./drawn { Choice, Dragged }
import ./timing { instant_at }

test "the grains, specks and layers add up to each phase's amount" (
  dragged: Dragged,
  choice: Choice,
  tick: u8,
) {
  sample = dragged.sample(choice)
  instant = instant_at(sample, F64(tick) / 255.0)
  texture = texture_at(sample, instant)
  grains_of_a = if texture.side == :a { 1.0 - texture.specks } else { texture.specks }
  of_a = texture.grains * grains_of_a + texture.eutectic * texture.layers_of_a
  mixture = sample.mixture(instant)
  expect (of_a - mixture.fraction(:solid(:a))).abs() < 1e-9
  expect (texture.grains + texture.eutectic - of_a - mixture.fraction(:solid(:b))).abs() < 1e-9
}
