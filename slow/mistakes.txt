# Mistakes for plant_mistakes.py. Each has a title, a file in site/src with what should catch it,
# some text that's in that file once, and what to put in its place.

# Things that are drawn in the wrong place, size or color.

The temperature axis is numbered 10 °C too high up
views/chart.stet is checked by pictures.tests
- y={frame.y(tick)}>
+ y={frame.y(tick + 100)}>

The composition axis is numbered too closely
views/chart.stet is checked by pictures.tests
- frame.x(tenth * 10 * percent)
+ frame.x(tenth * 9 * percent)

The curve is dark ahead of the sample, and not behind it
views/cooling_curve.stet is checked by cooling.tests
- point.x < @now.x
+ point.x > @now.x

The diagram's guides are at the sample's temperature, and not the milestones'
views/marker.stet is checked by cooling.tests
- {@frame.y(milestone.temperature)} H
+ {@frame.y(milestone.temperature * 0 + crucible.instant.temperature)} H

Both ends of a tie line have one phase's color
views/marker.stet is checked by sample.tests
- tone(end.phase)
+ tone(left.phase)

The eutectic's layers are in the opposite proportion
views/microscope.stet is checked by sample.tests
- layer_pitch * texture.layers_of_first
+ layer_pitch * (1.0 - texture.layers_of_first)

A speck's side is in proportion to its mass, and not its area
views/microscope.stet is checked by sample.tests
- texture.specks.sqrt()
+ texture.specks

The eutectic doesn't fill the room between the grains
views/microscope.stet is checked by sample.tests
- @texture.grains + @texture.eutectic)
+ @texture.eutectic)

The worksheet's diagram is drawn to the wrong axis
views/worksheet.stet is checked by pictures.tests
- floor: @shape.floor,
+ floor: @shape.floor - 500,

The two solids have one tint
views/chart.stet is checked by pictures.tests
- :solid(:a)          => "solid-a"
+ :solid(:a)          => "solid-b"

A solid's area follows the other side's solvus
drawing/plot.stet is checked by pictures.tests
- @arc(:solvus, solid.slope()).downward(),
+ @arc(:solvus, @shape.facing(solid.slope())).downward(),

The liquid's area follows a solidus
drawing/plot.stet is checked by pictures.tests
- @between(:liquidus, eutectic)
+ @between(:solidus, eutectic)

The axis is titled with the wrong substance
views/chart.stet is checked by pictures.tests
- "% {system.name_b} by mass"
+ "% {system.name_a} by mass"

The left end of the axis has the right substance's name
views/chart.stet is checked by pictures.tests
-   {system.name_a}
+   {system.name_b}

A limit's number is printed at the foot of its solvus
drawing/values.stet is checked by pictures.tests
- at: solvus.top, side, drop: limit_drop(plot, solvus.top)
+ at: solvus.bottom, side, drop: limit_drop(plot, solvus.top) - 50.0

A handle is drawn beside its corner
views/board.stet is checked by pictures.tests
- cx={@at.x}
+ cx={@at.x + 3.0}

The sample's dot is drawn at the wrong height
views/marker.stet is checked by pictures.tests
-   cy={@at.y}
+   cy={@at.y + 20.0}

A tie line's ends are drawn at the top of the plot
views/marker.stet is checked by pictures.tests
- cy={@at.y} r="5"
+ cy={@frame.top()} r="5"

The line that the sample cools along is at the edge
views/marker.stet is checked by pictures.tests
- d="M {@at.x} {@frame.top()} V
+ d="M {@frame.left} {@frame.top()} V

The curve's dot doesn't keep time
views/cooling_curve.stet is checked by pictures.tests
- cx={@now.x} cy
+ cx={@frame.left} cy

A bend is marked at the end of the curve
views/cooling_curve.stet is checked by pictures.tests
- <circle class="feature" cx={@from.x}
+ <circle class="feature" cx={layout.curve_frame.right()}

The lever's weights stand at each other's ends
views/lever.stet is checked by pictures.tests
- x = x_of(entry.composition) +
+ x = x_of(@ends[@ends.size - 1 - i].composition) +

A lever's end is labeled with its mass
views/lever.stet is checked by pictures.tests
- {share_text(entry.composition)}
+ {share_text(entry.mass)}

The lever's pivot is labeled with the other substance's share
views/lever.stet is checked by pictures.tests
- {share_text(crucible.overall)}
+ {share_text(whole - crucible.overall)}

The grains have the liquid's color
views/microscope.stet is checked by pictures.tests
- {tone(texture.first)}" width={speck_pitch}
+ {tone(:liquid)}" width={speck_pitch}

The cooling curve's axis isn't the diagram's
state/layout.stet is checked by pictures.tests
- sized(270.0, 500.0, 10.0)
+ sized(270.0, 480.0, 10.0)

The cooling curve cuts the corner at the end of a pause
rules/timing.stet is checked by pictures.tests
- if sample.pause() == to {
+ if sample.pause() == to and not sample.is_pure() {

The cold limit is printed at the foot of a solvus that's cut off
drawing/values.stet is checked by drawing/values.tests
- share_text(side.depth(at_floor))
+ share_text(side.depth(flank.cold_limit))

# The regions' names.

The worksheet prints the names when they're hidden
views/worksheet.stet is checked by pictures.tests
- if layout.shows_names {
+ if layout.shows_names or layout.pane == :sample {

A pointer's dot is drawn at its name
views/chart.stet is checked by pictures.tests
- cx={dot.x}
+ cx={@at.x}

A name is drawn below the place that was found for it
views/chart.stet is checked by legibility.tests
- y={@at.y}
+ y={@at.y + 72.0}

A name may touch a line
drawing/room.stet is checked by drawing/labels.tests
- rect.grown(2.0, 4.0)
+ rect

The names make way for the dot, but not the tie line
drawing/labels.stet is checked by drawing/labels.tests
- left.distance(right), 10.0)
+ 1.0, 10.0)

# Questions that are unfair or wrongly worded.

A short tie line's ends aren't given
quiz/setup.stet is checked by quiz/fairness.tests
- arms.sum() >= 15 * percent
+ arms.sum() >= 0

The phase rule counts three phases every time
quiz/reading.stet is checked by quiz/fairness.tests
- phases = weigh(setup.sample.mixture(instant)).size
+ phases = max(weigh(setup.sample.mixture(instant)).size, 3)

A question's point may be right on a boundary
quiz/reading.stet is checked by quiz/fairness.tests
- if is_clear and region != :liquid
+ if (is_clear or up > 0) and region != :liquid

The first crystals are said to be the other solid
quiz/reading.stet is checked by quiz/fairness.tests
- setup.sample.first_solid())}.
+ setup.sample.second_solid())}.

A question asks for the mass of the wrong solid
quiz/sums.stet is checked by quiz/fairness.tests
- total mass of {phase_name(system, solid)}
+ total mass of {phase_name(system, setup.sample.second_solid())}

The solvus question asks about the wrong solid
quiz/sums.stet is checked by quiz/fairness.tests
- turns into {phase_name(system, second)}
+ turns into {phase_name(system, first)}

The backward question names the wrong grains
quiz/sums.stet is checked by quiz/fairness.tests
- primary grains of {phase_name(system, :solid(slope.solid))}
+ primary grains of {phase_name(system, :solid(:a))}

The backward question's working has the wrong sign
quiz/sums.stet is checked by quiz/fairness.tests
- (low + shift, "+")
+ (low + shift, "−")

The worksheet's key has the prompts in place of the working
views/worksheet.stet is checked by questions.tests
- </strong>{question.working}
+ </strong>{question.prompt}

The sets on a compound all take one slope
quiz/setup.stet is checked by quiz/paper.tests
- slopes[(set_number - 1) % slopes.size]
+ slopes[0]

# Replies that are wrongly marked.

A temperature reading is marked ten times too kindly
quiz/marking.stet is checked by quiz/marking.tests
- reading_error(10 *
+ reading_error(100 *

A composition reading has to be exact
quiz/marking.stet is checked by quiz/marking.tests
- tolerance: share_error
+ tolerance: 0

A sum is marked right within 20%
quiz/marking.stet is checked by quiz/marking.tests
- tolerance: sum_error(value)
+ tolerance: sum_error(10 * value)

The backward question is marked right within 20%
quiz/marking.stet is checked by quiz/marking.tests
- sum_error(length)
+ sum_error(10 * length)

The formula question takes the ratio upside down
quiz/marking.stet is checked by quiz/ratio.tests
- i128(m) * formula.n == i128(n) * formula.m
+ i128(m) * formula.m == i128(n) * formula.n

A mass that's 6% out is right
quiz/marking.stet is checked by quiz/marking.tests
- near_percent = 5
+ near_percent = 6

# The sample's table, its mass and its steps.

The table's column is headed with the wrong substance
views/readout.stet is checked by sample.tests
- "composition", "% {bench.system.name_b}"
+ "composition", "% {bench.system.name_a}"

The sentence under the table has the other substance's share
views/readout.stet is checked by sample.tests
- {brief(@mass_of_b)} g
+ {brief(crucible.mass - @mass_of_b)} g

A slush is called two solids
views/readout.stet is checked by sample.tests
- [:liquid, _] => "Crystals in a liquid"
+ [:liquid, _] => "Two solids"

A pause is still announced once it's over
views/readout.stet is checked by sample.tests
- crucible.is_pausing and crucible.mixture.has(:liquid)
+ crucible.is_pausing

A pure sample is said to be the other substance
rules/story.stet is checked by cooling.tests
- Pure {system.name(sample.slope().side)}
+ Pure {system.name(sample.slope().side.other())}

The story names the wrong phases at the eutectic
rules/story.stet is checked by cooling.tests
- Region.two_solids(sample.eutectic())
+ Region.slush(sample.slope())

A pure solid's crystals are given a composition
rules/story.stet is checked by cooling.tests
- slope.solid) { return "" }
+ slope.solid) and sample.overall < 0 { return "" }

The table is for 100 g whatever the mass
state/crucible.stet is checked by mass.tests
- weigh(@mixture, @mass)
+ weigh(@mixture)

The lever's working is in grams
views/lever.stet is checked by mass.tests
- crucible.in_percent.sorted_by
+ crucible.in_grams.sorted_by

The total's composition is worked out from its rounded masses
views/readout.stet is checked by mass.tests
- mass, crucible.overall, mass_of_b
+ mass, mass_of_b * whole / mass, mass_of_b

A new diagram puts the mass back to 100 g
state/crucible.stet is checked by mass.tests
- show(fresh.overall, at)
+ show(fresh.overall, at); @mass = hundred_grams

"10,000" is taken as 10 g
rules/units.stet is checked by refusals.tests
- text = unicode.trim(entry).replace(",", ".")
+ text = unicode.trim(entry).replace(",000", "").replace(",", ".")

A question with no mass puts it back to 100 g
views/questions.stet is checked by questions.tests
- if question.mass is some(mass) { crucible.set_mass(mass) }
+ crucible.set_mass(question.mass else 10_000)

# The slider, and the curves that are kept.

The slider sticks where a nearly pure sample freezes
state/crucible.stet is checked by cooling.tests
- is_stuck = wanted > @time and
+ is_stuck = wanted > @time + 1.0 and

Any number of curves can be kept
state/comparing.stet is checked by cooling.tests
- const most_kept = 4
+ const most_kept = 40

Kept curves share a color
state/comparing.stet is checked by cooling.tests
- Kept { overall, color }
+ Kept { overall, color: color * 0 }

A kept curve follows the sample
views/cooling_curve.stet is checked by cooling.tests
- overall: kept.overall }
+ overall: crucible.overall }

# The mouse, fingers and keys.

A line that's too narrow to bend moves the wrong end
drawing/grips.stet is checked by dragging.tests
- end: Grip = if boundary == :liquidus {
+ end: Grip = if boundary != :liquidus {

A pointer's place isn't scaled to the picture
state/presses.stet is checked by dragging.tests
- Point { x: event.x * scale, y: event.y * scale }
+ Point { x: event.x * scale, y: event.y + 0.0 * scale }

The down arrow goes up
state/keyboard.stet is checked by undo.tests
- "ArrowDown" => (0, -size)
+ "ArrowDown" => (0, size)

An arrow key's move isn't kept
state/keyboard.stet is checked by undo.tests
- bench.show_slide(grips.nudge(bench.diagram, grip, right, up))
+ if up < 99 { return bench.show_slide(grips.nudge(bench.diagram, grip, right, up)) }

A drag goes on after the window changes size
state/dragging.stet is checked by dragging.tests
-  or held.plot.frame != layout.plot.frame
+ 

A finger on a handle scrolls the page
views/board.stet is checked by touch.tests
- if dragging.is_holding {
+ if dragging.is_holding and bench.stopped_by is not none {

A swipe sideways on the diagram counts as a tap
state/presses.stet is checked by touch.tests
- > tap_slip_units
+ > 100.0 * tap_slip_units

A slanted scroll counts as a sideways drag
state/presses.stet is checked by touch.tests
- across > max(down, scroll_start_pixels)
+ across > min(down, scroll_start_pixels)

A double click on the compound's button does both
views/numbers.stet is checked by compound_shaping.tests
- @presses += 1
+ @presses += 0

# Typed numbers.

The Numbers tab shows the B side's cold limit as a depth
views/numbers.stet is checked by numbers.tests
- count={value_of(bench.shape, setting)}
+ count={if setting == :cold_limit(:b) { Int(bench.shape.b.cold_limit) } else { value_of(bench.shape, setting) }}

A temperature is read in hundredths
views/entry_fields.stet is checked by refusals.tests
- "temperature" | 1
+ "temperature" | 2

# Undo, saving, links and the coach's own diagrams.

Undo isn't saved
state/bench.stet is checked by undo.tests
- if @history.undo(edit @current) { saving.save(@current) }
+ _ = @history.undo(edit @current)

Redo isn't saved
state/bench.stet is checked by undo.tests
- if @history.redo(edit @current) { saving.save(@current) }
+ _ = @history.redo(edit @current)

A link leaves the old sample in place
state/sharing.stet is checked by links.tests
- crucible.refill()
+ _ = crucible.overall

A second tab saves over the diagram that the first one holds
state/saving.stet is checked by own_diagrams.tests
- id != @tab_id
+ id == ""

A diagram that couldn't be listed is saved over
state/saving.stet is checked by own_diagrams.tests
- if @is_held_back { return }
+ if @is_held_back and next.origin < 0 { return }

A tab that slept saves over another's diagram
state/saving.stet is checked by own_diagrams.tests
- @saved.read_again()
+ _ = @saved.value

Entries that differ in their axis alone are only counted
rules/titles.stet is checked by rules/titles.tests
- {temperature_text(shape.floor)} to
+ up to

# Slips in the rules that would leave the amounts adding up, and every diagram legal.

The amounts are worked out from α at 0%
rules/mixture.stet is checked by the prover
- from = shape.solvus(eutectic.slope(:a)).depth_down(temperature)
+ from = shape.solvus(eutectic.slope(:a)).depth_down(temperature) * 0

A pure substance's liquid goes slowly and then all at once
rules/mixture.stet is checked by the prover
- solid = Portion { parts: progress, composition: overall }
+ solid = Portion { parts: (progress + 1) / 2, composition: overall }

Freezing is said to end a tenth of a degree early
rules/cooling.stet is checked by the prover
- found.push(Milestone { change: :ends_freezing, temperature: last_liquid - 1 })
+ found.push(Milestone { change: :ends_freezing, temperature: last_liquid })

A reason names the other side
rules/diagram.stet is checked by the prover
- return :limit_meets_eutectic(slope)
+ return :limit_meets_eutectic(slope.side.other().slope())

A typed melting point moves the bottom of the axis
rules/editing.stet is checked by the prover
- slide(diagram, :ceiling, as_temperature(value) + margin).diagram
+ slide(slide(diagram, :floor, coldest).diagram, :ceiling, as_temperature(value) + margin).diagram

The eutectic is stopped sideways with no reason shown
drawing/steering.stet is checked by the prover
- { first.stopped_by } else
+ { none } else

A sample on the right pauses at the left eutectic's temperature
rules/mixture.stet is checked by the prover
- return shape.foot(slope).temperature
+ return shape.foot(:a).temperature

The compound doesn't pause at its peak
rules/mixture.stet is checked by the prover
- if overall == shape.top(slope).share {
+ if overall == shape.top(slope).share and slope.solid != :compound {

The hotter eutectic outlasts the compound
rules/compound.stet is checked by the prover
- shape.compound().colder_eutectic()
+ :left

A formula fits from a whole percentage point away
rules/formula.stet is checked by the prover
- percent / 2 * @molar_mass(best)
+ percent * @molar_mass(best)

Pure B can hold less B than it weighs
rules/ledger.stet is checked by rules/ledger.tests
- of_b[2] = if b.2 == mass.2 {
+ of_b[2] = if b.2 > mass.2 {

The odd 0.01 g of B goes to the last phase that has room, and not the first
rules/ledger.stet is checked by the prover
- if suits(0) { 0 } else if suits(1) { 1 } else if suits(2) { 2 }
+ if suits(2) { 2 } else if suits(1) { 1 } else if suits(0) { 0 }
