import ./drawn { Choice, Dragged }
import ./timing { instant_at }

test "the grains, specks and layers add up to each phase's amount" (
  dragged: Dragged,
  choice: Choice,
  tick: u8,
) {
  sample = dragged.sample(choice)
  instant = instant_at(sample, F64(tick) / 255.0)
  texture = texture_at(sample, instant)
  of_first = texture.grains * (1.0 - texture.specks) + texture.eutectic * texture.layers_of_first
  of_second = texture.grains + texture.eutectic - of_first
  mixture = sample.mixture(instant)
  expect (of_first - mixture.fraction(texture.first)).abs() < 1e-9
  expect (of_second - mixture.fraction(texture.second)).abs() < 1e-9
}
