// The diagram itself, without anything that moves on it. The page and the worksheet both draw this.
import ../drawing/frame { Frame }
import ../drawing/labels { Label, make_way, place_names }
import ../drawing/leaders { leader }
import ../drawing/plot { Boundary, Plot }
import ../drawing/rect { Rect }
import ../drawing/values { Value, corner_values }
import ../rules/regions { Phase, Region, regions_of }
import ../rules/systems { System }
import ../rules/units { degrees, percent }

// The class that gives an element a phase's color.
pub table tone(phase: Phase) -> Literal {
  :liquid           => "tone-liquid"
  :solid(:a)        => "tone-a"
  :solid(:b)        => "tone-b"
  :solid(:compound) => "tone-compound"
}

table region_class(region: Region) -> Literal {
  :liquid             => "liquid"
  :slush(:a)          => "slush-a"
  :slush(:b)          => "slush-b"
  :slush(_)           => "slush-compound"
  :solid(:a)          => "solid-a"
  :solid(:b)          => "solid-b"
  :solid(:compound)   => "solid-compound"
  :two_solids(:only)  => "two-solids"
  :two_solids(:left)  => "left-solids"
  :two_solids(:right) => "right-solids"
}

pub view Chart(system: System, plot: Plot) {
  for i, region in regions_of(plot.shape) key i {
    <path class="region {region_class(region)}" d={plot.area(region)}/>
  }
  <TemperatureAxis frame={plot.frame} has_numbers={true}/>
  <CompositionAxis system={system} frame={plot.frame}/>
  for slope in plot.shape.slopes() {
    for boundary in Boundary.all {
      if slope.solid == :compound and boundary != :liquidus { continue }
      <path
        class="boundary {boundary.name} side-{slope.name}"
        d={plot.arc(boundary, slope).path()}
      />
    }
  }
  if plot.shape.has_compound() {
    <path class="boundary compound-line" d={plot.compound_line()}/>
  }
  for eutectic in plot.shape.eutectics() {
    <path class="boundary eutectic-line" d={plot.eutectic_line(eutectic)}/>
  }
  for i, value in corner_values(plot) key i { <CornerValue value={value}/> }
}

// These are apart from the chart, since they make way for the sample's `marker` as it moves.
pub view RegionNames(system: System, plot: Plot, marker: [Rect]) {
  live usual = place_names(system, plot)
  live labels = make_way(system, plot, @usual, marker)

  for i, region in regions_of(plot.shape) key i {
    label = @labels.first_where(placed => placed.region == region) else continue
    <RegionName plot={plot} label={label}/>
  }
}

pub view TemperatureAxis(frame: Frame, has_numbers: Bool) {
  for tick in frame.ticks() {
    <path class="grid" d="M {frame.left} {frame.y(tick)} H {frame.right()}"/>
    if has_numbers {
      <text class="tick temperature" x={frame.left - 10.0} y={frame.y(tick)}>{degrees(tick)}</text>
    }
  }
  if has_numbers {
    <text class="tick temperature" x={frame.left - 10.0} y={frame.top() - 16.0}>"°C"</text>
  }
  <rect
    class="outline"
    x={frame.left}
    y={frame.top()}
    width={frame.right() - frame.left}
    height={frame.bottom() - frame.top()}
  />
}

view CompositionAxis(system: System, frame: Frame) {
  for tenth in 0..=10 {
    x = frame.x(tenth * 10 * percent)
    <path class="grid" d="M {x} {frame.top()} V {frame.bottom()}"/>
    <text class="tick" x={x} y={frame.bottom() + 17.0}>"{tenth * 10}"</text>
  }
  <text class="substance tone-a" x={frame.left - 4.0} y={frame.bottom() + 36.0}>
    {system.name_a}
  </text>
  <text class="axis-title" x={frame.across(0.5)} y={frame.bottom() + 36.0}>
    "% {system.name_b} by mass"
  </text>
  <text class="substance tone-b from-right" x={frame.right() + 8.0} y={frame.bottom() + 36.0}>
    {system.name_b}
  </text>
}

view CornerValue(value: Value) {
  <text
    class="value"
    class.from-right={value.side == :b}
    class.centered={value.side is none}
    x={value.at.x}
    y={value.at.y}
    transform={if value.form == :upward { some("rotate(-90 {value.at.text()})") } else { none }}
  >
    if value.form == :stacked {
      <tspan x={value.at.x} dy="-7">{value.rows().0}</tspan>
      <tspan x={value.at.x} dy="14">{value.rows().1}</tspan>
    } else {
      {value.text}
    }
  </text>
}

view RegionName(plot: Plot, label: Label) {
  live at = label.rect.middle()

  if label.points_to is some(dot) {
    <path class="leader" d={leader(plot, label.rect, dot)}/>
    <circle class="leader-end" cx={dot.x} cy={dot.y} r="1.8"/>
  }
  <text
    class="region-name"
    class.cramped={label.is_small}
    x={@at.x}
    y={@at.y}
    textLength={if label.is_squeezed { some(label.rect.right - label.rect.left) } else { none }}
    lengthAdjust="spacingAndGlyphs"
  >
    {label.text}
  </text>
}
