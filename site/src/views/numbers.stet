// The diagram's numbers as fields, for copying one from a book or a past paper.
import unicode
import ../rules/compound { room_needed }
import ../rules/diagram { Side }
import ../rules/editing { Setting, straightened, value_of }
import ../rules/systems { Name, max_name_length }
import ../rules/units { share_text }
import ../rules/wording { eutectic_label, fault_text, substance }
import ../state/bench
import ./entry_fields { Measure, NumberField, number_in }
import ./grip_words
import ./molar_masses { MolarMasses }
import ./refusals { Complaint, Refusal, complaint }

pub view Numbers() {
  <div class="numbers">
    <p class="muted">
      "Type exact values here. Every composition is the percentage of {bench.system.name_b} by mass."
    </p>
    <Names/>
    <Pair settings={[:melting_point(:a), :melting_point(:b)]}/>
    <CompoundButton/>
    if bench.shape.has_compound() {
      <Pair settings={[:compound_share, :melting_point(:compound)]}/>
    }
    for eutectic in bench.shape.eutectics() {
      <Pair settings={[:eutectic_share(eutectic), :eutectic_temperature(eutectic)]}/>
    }
    if bench.shape.has_compound() { <MolarMasses/> }
    <Pair settings={[:limit(:a), :limit(:b)]}/>
    <Pair settings={[:cold_limit(:a), :cold_limit(:b)]}/>
    <Pair settings={[:cold_temperature]}/>
    <Pair settings={[:floor, :ceiling]}/>
    <button disabled={straightened(bench.diagram) == bench.diagram} on.click={bench.straighten()}>
      "Straighten the lines"
    </button>
  </div>
}

fn label(setting: Setting) -> Text {
  match setting {
    :melting_point(solid) => "Melting point of {substance(bench.system, solid)}"
    :limit(side) => grip_words.name(bench.system, :limit(side))
    :cold_limit(side) => grip_words.name(bench.system, :cold_limit(side))
    :compound_share => "Compound composition"
    :eutectic_share(eutectic) => "{eutectic_label(eutectic)} composition"
    :eutectic_temperature(eutectic) => "{eutectic_label(eutectic)} temperature"
    :cold_temperature => "Cold limits' temperature"
    :floor => "Bottom of the axis"
    :ceiling => "Top of the axis"
    :liquidus_bow(_) | :solidus_bow(_) | :solvus_bow(_) => panic("a bow has no field")
  }
}

table measure_of(setting: Setting) -> Measure {
  :compound_share or :eutectic_share(_) or :limit(_) or :cold_limit(_) => :composition
  else => :temperature
}

fn enter(setting: Setting, entry: Str) fails Refusal {
  wish = number_in(entry, measure_of(setting))
  bench.enter(setting, wish) catch fault {
    fail Refusal { reason: "Not changed. {fault_text(bench.system, fault)}" }
  }
}

view Pair(settings: [Setting]) {
  live refused = complaint()

  <div class="field-pair">
    for i, setting in settings key i {
      <NumberField
        label={label(setting)}
        measure={measure_of(setting)}
        count={value_of(bench.shape, setting)}
        on.enter={@refused.attempt(:diagram, () => enter(setting, value))}
      />
    }
  </div>
  <Complaint of={@refused}/>
}

fn toggle_compound() fails Refusal {
  if bench.shape.has_compound() { return bench.remove_compound() }
  bench.add_compound() catch _ {
    fail Refusal {
      reason: "There's no room. The two solubility limits have to be at least {share_text(room_needed)} apart, to fit a compound and its two eutectics between them.",
    }
  }
}

view CompoundButton() {
  var presses = 0

  live refused = complaint()

  fn press() {
    @refused.attempt(:diagram, toggle_compound)
    @presses += 1
    Window.focus("compound-button")
  }

  // Stet drops the second half of a double click or tap if it lands on another control. The key
  // makes this a new button after each press, and so it has to be given the focus again.
  <button id="compound-button" key={@presses} on.click={press()}>
    if bench.shape.has_compound() { "Remove the compound" } else { "Add a compound" }
  </button>
  <Complaint of={@refused}/>
}

fn rename(side: Side, entry: Str) fails Refusal {
  name = Name.of(unicode.trim(entry))
    else fail Refusal { reason: "A name needs 1 to {max_name_length} characters." }
  if name == bench.system.name(side.other()) {
    fail Refusal { reason: "The two substances need different names." }
  }

  bench.rename(side, name)
}

view Names() {
  live refused = complaint()

  <div class="field-pair">
    for side in Side.all {
      <label>
        if side == :a { "Left substance" } else { "Right substance" }
        <input
          value={bench.system.name(side)}
          on.change={@refused.attempt(:diagram, () => rename(side, value))}
        />
      </label>
    }
  </div>
  <Complaint of={@refused}/>
}
