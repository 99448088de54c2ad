# Mistakes for plant_mistakes.py. Each has a title, a file in site/src with what should catch it,
# some text that's in that file once, and what to put in its place.

# The first build's mistakes weren't written down. These are the slips that the tests added for them
# were aimed at.

The temperature axis is numbered 10 °C too high up
views/chart.stet is checked by app.tests
- y={frame.y(tick)}>
+ y={frame.y(tick + 100)}>

The composition axis is numbered too closely
views/chart.stet is checked by app.tests
- frame.x(tenth * 10 * percent)
+ frame.x(tenth * 9 * percent)

The curve is dark ahead of the sample, and not behind it
views/cooling_curve.stet is checked by cooling.tests
- point.x < @now.x
+ point.x > @now.x

The diagram's guides are at the sample's temperature, and not the milestones'
views/marker.stet is checked by cooling.tests
- {@frame.y(milestone.temperature)} H
+ {@frame.y(milestone.temperature * 0 + crucible.instant.temperature)} H

The slider sticks where a nearly pure sample freezes
state/crucible.stet is checked by cooling.tests
- is_stuck = wanted > @time and
+ is_stuck = wanted > @time + 1.0 and

A line that's too narrow to bend moves the wrong end
drawing/grips.stet is checked by dragging.tests
- if boundary == :liquidus { :eutectic }
+ if boundary != :liquidus { :eutectic }

Both ends of a tie line have one phase's color
views/marker.stet is checked by sample.tests
- tone(end.phase)
+ tone(left.phase)

The eutectic's layers are in the opposite proportion
views/microscope.stet is checked by sample.tests
- layer_pitch * texture.layers_of_a
+ layer_pitch * (1.0 - texture.layers_of_a)

A speck's side is in proportion to its mass, and not its area
views/microscope.stet is checked by sample.tests
- texture.specks.sqrt()
+ texture.specks

The eutectic doesn't fill the room between the grains
views/microscope.stet is checked by sample.tests
- @texture.grains + @texture.eutectic)
+ @texture.eutectic)

# Things that are drawn in the wrong place.

The worksheet prints the names when they're hidden
views/worksheet.stet is checked by pictures.tests
- shows_names={layout.shows_names}
+ shows_names={true}

The worksheet's diagram is drawn to the wrong axis
views/worksheet.stet is checked by pictures.tests
- floor: @shape.floor,
+ floor: @shape.floor - 500,

The two solids have one tint
views/chart.stet is checked by pictures.tests
- :solid(:a)  => "solid-a"
+ :solid(:a)  => "solid-b"

A solid's area follows the other side's solvus
drawing/plot.stet is checked by pictures.tests
- @arc(:solvus, side).downward(),
+ @arc(:solvus, side.other()).downward(),

The liquid's area follows a solidus
drawing/plot.stet is checked by pictures.tests
- @arc(:liquidus, :b).upward()
+ @arc(:solidus, :b).upward()

The axis is titled with the wrong substance
views/chart.stet is checked by pictures.tests
- "% {system.name_b} by mass"
+ "% {system.name_a} by mass"

The left end of the axis has the right substance's name
views/chart.stet is checked by pictures.tests
-   {system.name_a}
+   {system.name_b}

A limit's number is printed at the foot of its solvus
drawing/values.stet is checked by pictures.tests
- beside(solvus.top, side, limit_drop(plot)
+ beside(solvus.bottom, side, limit_drop(plot) - 50.0

A pointer's dot is drawn at its name
views/chart.stet is checked by pictures.tests
- cx={dot.x}
+ cx={@at.x}

A handle is drawn beside its corner
views/board.stet is checked by pictures.tests
- cx={@at.x}
+ cx={@at.x + 3.0}

The sample's dot is drawn at the wrong height
views/marker.stet is checked by pictures.tests
-   cy={@at.y}
+   cy={@at.y + 20.0}

A tie line's ends are drawn at the top of the plot
views/marker.stet is checked by pictures.tests
- cy={@at.y} r="5"
+ cy={@frame.top()} r="5"

The line that the sample cools along is at the edge
views/marker.stet is checked by pictures.tests
- d="M {@at.x} {@frame.top()} V
+ d="M {@frame.left} {@frame.top()} V

The curve's dot doesn't keep time
views/cooling_curve.stet is checked by pictures.tests
- cx={@now.x} cy
+ cx={@frame.left} cy

A bend is marked at the end of the curve
views/cooling_curve.stet is checked by pictures.tests
- <circle class="feature" cx={@from.x}
+ <circle class="feature" cx={layout.curve_frame.right()}

The lever's weights stand at each other's ends
views/lever.stet is checked by pictures.tests
- x = x_of(entry.composition) +
+ x = x_of(@ends[@ends.size - 1 - i].composition) +

A lever's end is labeled with its mass
views/lever.stet is checked by pictures.tests
- {share_text(entry.composition)}
+ {share_text(entry.mass)}

The lever's pivot is labeled with the other substance's share
views/lever.stet is checked by pictures.tests
- {share_text(crucible.overall)}
+ {share_text(whole - crucible.overall)}

The grains have the liquid's color
views/microscope.stet is checked by pictures.tests
- {tone(:solid(texture.side))}
+ {tone(:liquid)}

The cooling curve's axis isn't the diagram's
state/layout.stet is checked by pictures.tests
- sized(270.0, 500.0, 10.0)
+ sized(270.0, 480.0, 10.0)

The cooling curve cuts the corner at the end of a pause
rules/timing.stet is checked by pictures.tests
- if sample.pause() == to {
+ if sample.pause() == to and not sample.is_pure() {

A name is drawn below the place that was found for it
views/chart.stet is checked by names.tests
- y={@at.y}
+ y={@at.y + 72.0}

# Questions that are unfair, or wrongly marked.

A temperature reading is marked ten times too kindly
quiz/reading.stet is checked by quiz/fairness.tests
- (shape.ceiling - shape.floor) * 10 /
+ (shape.ceiling - shape.floor) * 100 /

A composition reading has to be exact
quiz/reading.stet is checked by quiz/fairness.tests
- tolerance: whole / reading_error
+ tolerance: 0

A sum is marked right within 20%
quiz/sums.stet is checked by quiz/fairness.tests
- max(value / 50, 5)
+ max(value / 5, 5)

The backward question is marked right within 20%
quiz/sums.stet is checked by quiz/fairness.tests
- max((high - low) / 50, 5)
+ max((high - low) / 5, 5)

A short tie line's ends aren't given
quiz/sums.stet is checked by quiz/fairness.tests
- lever.length() < 15 * percent
+ lever.length() < 0

The phase rule counts three phases every time
quiz/reading.stet is checked by quiz/fairness.tests
- phases = weigh(setup.sample.mixture(instant)).size
+ phases = max(weigh(setup.sample.mixture(instant)).size, 3)

A question's point may be right on a boundary
quiz/reading.stet is checked by quiz/fairness.tests
- if is_clear and region != :liquid
+ if (is_clear or up > 0) and region != :liquid

The first crystals are said to be the other solid
quiz/reading.stet is checked by quiz/fairness.tests
- :solid(setup.sample.side()))}.
+ :solid(setup.sample.side().other()))}.

A question asks for the mass of the wrong solid
quiz/sums.stet is checked by quiz/fairness.tests
- total mass of {phase_name(system, :solid(side))}
+ total mass of {phase_name(system, :solid(side.other()))}

The solvus question asks about the wrong solid
quiz/sums.stet is checked by quiz/fairness.tests
- turns into {phase_name(system, :solid(side.other()))}
+ turns into {phase_name(system, :solid(side))}

The backward question names the wrong grains
quiz/sums.stet is checked by quiz/fairness.tests
- primary grains of {phase_name(system, :solid(side))}
+ primary grains of {phase_name(system, :solid(:a))}

The backward question's working has the wrong sign
quiz/sums.stet is checked by quiz/fairness.tests
- (low + shift, "+")
+ (low + shift, "−")

The worksheet's key has the prompts in place of the working
views/worksheet.stet is checked by questions.tests
- </strong>{question.working}
+ </strong>{question.prompt}
