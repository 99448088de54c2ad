// A schematic slice through the sample, in which each phase covers its share of the area.
import ../drawing/grains { cells, outlines }
import ../rules/texture { Texture, texture_at }
import ../rules/wording { phase_name }
import ../state/bench
import ../state/crucible
import ./chart { tone }

// The eutectic's layers lie at one of these angles in each cell.
const angles = [15, 125, 60, 160, 95]
const layer_pitch = 6.0
const speck_pitch = 9.0

pub view Microscope() {
  live texture = texture_at(crucible.sample, crucible.instant)

  <figure class="microscope">
    <svg
      viewBox="0 0 {grains.width} {grains.height}"
      role="img"
      aria-label="A slice through the sample"
    >
      <Patterns texture={@texture}/>
      <rect class="melt" width={grains.width} height={grains.height}/>
      if @texture.eutectic > 0.0 {
        for turn in 0..angles.size {
          turned = List.filled_by(
            (cells.size - turn).ceil_div(angles.size),
            i => cells[turn + i * angles.size],
          )
          <path
            class="eutectic edged"
            fill="url(#layers-{turn})"
            d={outlines(turned, @texture.grains + @texture.eutectic)}
          />
        }
      }
      if @texture.grains > 0.0 {
        <path class="grains edged" fill="url(#grain)" d={outlines(cells, @texture.grains)}/>
      }
    </svg>
    <figcaption>{caption(@texture)}</figcaption>
  </figure>
}

view Patterns(texture: Texture) {
  live speck_size = speck_pitch * texture.specks.sqrt()

  <defs>
    for turn, angle in angles key turn {
      <pattern
        id="layers-{turn}"
        width={layer_pitch}
        height="400"
        patternUnits="userSpaceOnUse"
        patternTransform="rotate({angle})"
      >
        <rect class="crystal {tone(texture.second)}" width={layer_pitch} height="400"/>
        <rect
          class="crystal {tone(texture.first)}"
          width={layer_pitch * texture.layers_of_first}
          height="400"
        />
      </pattern>
    }
    <pattern
      id="grain"
      width={speck_pitch}
      height={speck_pitch}
      patternUnits="userSpaceOnUse"
      patternTransform="rotate(30)"
    >
      <rect class="crystal {tone(texture.first)}" width={speck_pitch} height={speck_pitch}/>
      <rect class="crystal {tone(texture.second)}" width={@speck_size} height={@speck_size}/>
    </pattern>
  </defs>
}

fn caption(texture: Texture) -> Text {
  first = phase_name(bench.system, texture.first)
  second = phase_name(bench.system, texture.second)
  var parts = List<Text>()
  if texture.grains > 0.0 {
    parts.push(
      if texture.specks > 0.0 {
        "grains of {first} with specks of {second}"
      } else {
        "grains of {first}"
      }
    )
  }

  if texture.eutectic > 0.0 { parts.push("layered eutectic") }
  if crucible.mixture.has(:liquid) { parts.push("liquid") }
  "Sketch: {parts.join(", ")}."
}
