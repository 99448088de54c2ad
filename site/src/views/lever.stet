// The lever rule, drawn as a lever. Each phase is a weight at its own composition, and they balance
// on a pivot at the sample's.
import ../rules/ledger { Entry }
import ../rules/units { Share, brief, share_text, whole }
import ../rules/wording { phase_name, symbol }
import ../state/bench
import ../state/crucible
import ./chart { tone }

const beam_left = 44.0
const beam_length = 252.0
const beam_y = 62.0

// The width of a weight that is the whole sample. A weight's area is in proportion to its mass.
const full_size = 52.0

pub view Lever() {
  live ends = crucible.in_percent.sorted_by(entry => entry.composition)

  fn x_of(composition: Share) -> F64 {
    (low, high) = (@ends[0].composition, @ends[@ends.size - 1].composition)
    along = if low == high { 0.5 } else { F64(composition - low) / F64(high - low) }
    beam_left + along * beam_length
  }

  // A pure substance's liquid and solid have the same composition, so they stand side by side.
  live is_level = @ends.size == 2 and @ends[0].composition == @ends[1].composition
  live pivot = x_of(crucible.overall)

  <svg class="lever" viewBox="0 0 340 96" role="img" aria-label="The phases balanced on a lever">
    <path class="pivot" d="M {@pivot} {beam_y} l 8 14 h -16 Z"/>
    <text class="centered pivot-label" x={@pivot} y={beam_y + 25.0}>
      {share_text(crucible.overall)}
    </text>
    <path class="beam" d="M {beam_left - 28.0} {beam_y} h {beam_length + 56.0}"/>
    for i, entry in @ends key i {
      x = x_of(entry.composition) + if @is_level { F64(2 * i - 1) * 30.0 } else { 0.0 }
      <Weight entry={entry} x={x} has_label={(x - @pivot).abs() > 34.0}/>
    }
  </svg>
  <p class="working">{working(@ends)}</p>
}

view Weight(entry: Entry, x: F64, has_label: Bool) {
  live size = full_size * (F64(entry.mass) / F64(whole)).sqrt()

  <g class={tone(entry.phase)}>
    <rect
      class="weight"
      x={x - @size / 2.0}
      y={beam_y - 1.5 - @size}
      width={@size}
      height={@size}
      rx="3"
    />
    <text
      class="centered weight-name"
      x={x}
      y={if @size >= 24.0 { beam_y - @size / 2.0 } else { beam_y - @size - 10.0 }}
    >
      {symbol(bench.system, entry.phase)}
    </text>
    if has_label {
      <text class="centered end-label" x={x} y={beam_y + 13.0}>
        {share_text(entry.composition)}
      </text>
    }
  </g>
}

// The sum that gives the amounts, for phases that are in order of composition.
fn working(ends: [Entry]) -> Text {
  match ends {
    [only] => "One phase, so it's all {phase_name(bench.system, only.phase)} with the sample's own composition."
    [left, right] if left.composition < right.composition => {
      (low, overall, high) =
        (brief(left.composition), brief(crucible.overall), brief(right.composition))
      "Share of {phase_name(bench.system, left.phase)} = ({high} − {overall}) ÷ ({high} − {low}) = {share_text(left.mass)}"
    }
    else => "The temperature can't fall until the liquid has gone, so the amounts depend on the heat lost."
  }
}
