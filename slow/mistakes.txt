# Mistakes for plant_mistakes.py. Each has a title, a file in site/src with what should catch it,
# some text that's in that file once, and what to put in its place.

# The first build's mistakes weren't written down. These are the slips that the tests added for them
# were aimed at.

The temperature axis is numbered 10 °C too high up
views/chart.stet is checked by app.tests
- y={frame.y(tick)}>
+ y={frame.y(tick + 100)}>

The composition axis is numbered too closely
views/chart.stet is checked by app.tests
- frame.x(tenth * 10 * percent)
+ frame.x(tenth * 9 * percent)

The curve is dark ahead of the sample, and not behind it
views/cooling_curve.stet is checked by cooling.tests
- point.x < @now.x
+ point.x > @now.x

The diagram's guides are at the sample's temperature, and not the milestones'
views/marker.stet is checked by cooling.tests
- {@frame.y(milestone.temperature)} H
+ {@frame.y(milestone.temperature * 0 + crucible.instant.temperature)} H

The slider sticks where a nearly pure sample freezes
state/crucible.stet is checked by cooling.tests
- is_stuck = wanted > @time and
+ is_stuck = wanted > @time + 1.0 and

A line that's too narrow to bend moves the wrong end
drawing/grips.stet is checked by dragging.tests
- if boundary == :liquidus { :eutectic }
+ if boundary != :liquidus { :eutectic }

Both ends of a tie line have one phase's color
views/marker.stet is checked by sample.tests
- tone(end.phase)
+ tone(left.phase)

The eutectic's layers are in the opposite proportion
views/microscope.stet is checked by sample.tests
- layer_pitch * texture.layers_of_a
+ layer_pitch * (1.0 - texture.layers_of_a)

A speck's side is in proportion to its mass, and not its area
views/microscope.stet is checked by sample.tests
- texture.specks.sqrt()
+ texture.specks

The eutectic doesn't fill the room between the grains
views/microscope.stet is checked by sample.tests
- @texture.grains + @texture.eutectic)
+ @texture.eutectic)
