// The cooling curve, which shares the diagram's temperature axis, and the controls that play it.
import icons { Icon }
import ../drawing/frame { Point, nearest, polyline }
import ../rules/cooling { Instant, Sample }
import ../rules/mixture { finished }
import ../rules/story { Chapter }
import ../rules/timing { outline, time_of }
import ../rules/units { temperature_text }
import ../state/bench
import ../state/comparing
import ../state/crucible
import ../state/layout
import ../state/presses { time_press }
import ./chart { TemperatureAxis }

fn point_of(sample: Sample, instant: Instant) -> Point {
  frame = layout.curve_frame
  Point { x: frame.across(time_of(sample, instant)), y: frame.y(instant.temperature) }
}

fn points_of(sample: Sample) -> List<Point> {
  outline(sample).map(instant => point_of(sample, instant))
}

fn time_under(event: PointerEvent) -> F64 {
  frame = layout.curve_frame
  frame.fraction_at(event.x * frame.width / event.width)
}

pub view CoolingCurve() {
  live frame = layout.curve_frame
  live points = points_of(crucible.sample)
  live now = point_of(crucible.sample, crucible.instant)
  live press = time_press(on.choose: crucible.go_to_time(value))

  fn follow(event: PointerEvent) {
    if not @press.is_by(event) { return }
    @press.follow(event)
    @press.offer(time_under(event))
  }

  fn lift(event: PointerEvent) {
    if not @press.is_by(event) { return }
    if @press.is_tap { @press.offer(time_under(event)) }
    @press.lift()
  }

  <svg
    id="curve"
    viewBox="0 0 {@frame.width} {@frame.height}"
    role="img"
    aria-label="Cooling curve"
    on.pointerdown={
      if event.button == 0 { @press.begin(event) } else { @press.abandon() }
      follow(event)
    }
    on.pointermove={follow(event)}
    on.pointerup={lift(event)}
    on.pointercancel={@press.abandon()}
  >
    <TemperatureAxis frame={@frame} has_numbers={layout.is_narrow}/>
    <text class="figure-title" x={@frame.across(0.5)} y={@frame.top() - 12.0}>"Cooling curve"</text>
    <text class="axis-title" x={@frame.across(0.5)} y={@frame.bottom() + 17.0}>"Time →"</text>
    <text class="axis-title" x={@frame.across(0.5)} y={@frame.bottom() + 36.0}>
      "Schematic: heat leaves at a steady rate"
    </text>
    for kept in comparing.kept {
      <path
        class="curve kept kept-{kept.color}"
        d={polyline(points_of(Sample { diagram: bench.diagram, overall: kept.overall }))}
      />
    }
    <path class="curve ahead" d={polyline(@points)}/>
    <path class="curve behind" d={polyline(@points.filter(point => point.x < @now.x) + [@now])}/>
    for chapter in crucible.chapters {
      if chapter.instant != crucible.sample.end() { <Feature chapter={chapter}/> }
    }
    <circle class="sample" cx={@now.x} cy={@now.y} r="6.5"/>
  </svg>
}

// A bend or a pause, with a line back to where the diagram shows its cause.
view Feature(chapter: Chapter) {
  live from = point_of(crucible.sample, chapter.instant)
  live to = point_of(crucible.sample, Instant { ..chapter.instant, progress: finished })
  live words = "{chapter.mark.name} at {temperature_text(chapter.instant.temperature)}"

  // While most is liquid there's room above the curve and to its right, and later on below it.
  live is_early = chapter.mark == :bend and crucible.sample.mixture(chapter.instant).has(:liquid)

  <path
    class="guide"
    d="M {if layout.is_narrow { layout.curve_frame.left } else { 0.0 }} {@from.y} H {@from.x}"
  />
  if chapter.mark == :pause { <path class="pause" d={polyline([@from, @to])}/> }
  <circle class="feature" cx={@from.x} cy={@from.y} r="3"/>
  if chapter.mark != :unmarked {
    <text
      class="feature-name"
      class.from-right={not @is_early}
      x={if @is_early { @from.x + 9.0 } else { @to.x - 4.0 }}
      y={if @is_early { @from.y - 13.0 } else { @from.y + 15.0 }}
    >
      {@words}
    </text>
  }
}

const slider_steps = 200

pub view Player() {
  // The browser moves the slider as soon as a finger lands on it, and may go on moving it after a
  // scroll has canceled the pointer. So this press is only abandoned when the touch ends.
  live press = time_press(on.choose: crucible.step_to_time(value))

  <div class="player" on.pointermove={@press.follow(event)}>
    <button class="primary" on.click={crucible.cool_from_top()}>
      <Icon name={icons.snowflake}/>"Cool it"
    </button>
    <button
      class="icon"
      aria-label={if crucible.is_cooling { "Pause" } else { "Go on cooling" }}
      on.click={crucible.toggle_cooling()}
    >
      <Icon name={if crucible.is_cooling { icons.pause } else { icons.play }}/>
    </button>
    <input
      type="range"
      aria-label="Time"
      aria-valuetext={temperature_text(crucible.instant.temperature)}
      min="0"
      max={slider_steps}
      value={nearest(crucible.time * F64(slider_steps))}
      on.input={@press.offer(F64(value) / F64(slider_steps))}
      on.pointerdown={@press.begin(event)}
      on.pointerup={@press.lift()}
      on.touchend={@press.abandon()}
      on.touchcancel={@press.abandon()}
    />
  </div>
}
