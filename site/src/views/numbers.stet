// The diagram's numbers as fields, for copying one from a book or a past paper.
import unicode
import ../rules/compound { room_needed }
import ../rules/diagram { Side }
import ../rules/editing { Setting, Wish, straightened, value_of }
import ../rules/systems { Name, max_name_length }
import ../rules/units { share_text }
import ../rules/wording { eutectic_label, fault_text, substance }
import ../state/bench
import ./entry_fields { ShareField, TemperatureField }
import ./grip_words
import ./molar_masses { MolarMasses }

pub view Numbers() {
  <div class="numbers">
    <p class="muted">
      "Type exact values here. Every composition is the percentage of {bench.system.name_b} by mass."
    </p>
    <Names/>
    <Pair settings={[:melting_point(:a), :melting_point(:b)]}/>
    <CompoundButton/>
    if bench.shape.has_compound() {
      <Pair settings={[:compound_share, :melting_point(:compound)]}/>
    }
    for eutectic in bench.shape.eutectics() {
      <Pair settings={[:eutectic_share(eutectic), :eutectic_temperature(eutectic)]}/>
    }
    if bench.shape.has_compound() { <MolarMasses/> }
    <Pair settings={[:limit(:a), :limit(:b)]}/>
    <Pair settings={[:cold_limit(:a), :cold_limit(:b)]}/>
    <Pair settings={[:cold_temperature]}/>
    <Pair settings={[:floor, :ceiling]}/>
    <button disabled={straightened(bench.diagram) == bench.diagram} on.click={bench.straighten()}>
      "Straighten the lines"
    </button>
  </div>
}

fn label(setting: Setting) -> Text {
  match setting {
    :melting_point(solid) => "Melting point of {substance(bench.system, solid)}"
    :limit(side) => grip_words.name(bench.system, :limit(side))
    :cold_limit(side) => grip_words.name(bench.system, :cold_limit(side))
    :compound_share => "Compound composition"
    :eutectic_share(eutectic) => "{eutectic_label(eutectic)} composition"
    :eutectic_temperature(eutectic) => "{eutectic_label(eutectic)} temperature"
    :cold_temperature => "Cold limits' temperature"
    :floor => "Bottom of the axis"
    :ceiling => "Top of the axis"
    :liquidus_bow(_) | :solidus_bow(_) | :solvus_bow(_) => panic("a bow has no field")
  }
}

view Pair(settings: [Setting]) {
  var complaint = ""

  task forget {
    restart on bench.kept

    @complaint = ""
  }

  fn enter(setting: Setting, wish: Wish) {
    @complaint = ""
    bench.enter(setting, wish) catch fault {
      @complaint = "Not changed. {fault_text(bench.system, fault)}"
    }
  }

  <div class="field-pair">
    for i, setting in settings key i {
      current = value_of(bench.shape, setting)
      if setting is :compound_share | :eutectic_share(_) | :limit(_) | :cold_limit(_) {
        <ShareField
          label={label(setting)}
          unit="% {bench.system.name_b}"
          share={current}
          on.enter={enter(setting, value)}
          on.refuse={@complaint = value}
        />
      } else {
        <TemperatureField
          label={label(setting)}
          temperature={current}
          on.enter={enter(setting, value)}
          on.refuse={@complaint = value}
        />
      }
    }
  </div>
  if not @complaint.is_empty() { <p class="complaint" role="alert">{@complaint}</p> }
}

view CompoundButton() {
  var is_refused = false
  var presses = 0

  task forget {
    restart on bench.kept

    @is_refused = false
  }

  fn toggle() {
    if bench.shape.has_compound() {
      bench.remove_compound()
    } else {
      bench.add_compound() catch _ { @is_refused = true }
    }

    @presses += 1
    Window.focus("compound-button")
  }

  // Stet drops the second half of a double click or tap if it lands on another control. The key
  // makes this a new button after each press, and so it has to be given the focus again.
  <button id="compound-button" key={@presses} on.click={toggle()}>
    if bench.shape.has_compound() { "Remove the compound" } else { "Add a compound" }
  </button>
  if @is_refused {
    <p class="complaint" role="alert">
      "There's no room. The two solubility limits have to be at least {share_text(room_needed)} apart, to fit a compound and its two eutectics between them."
    </p>
  }
}

view Names() {
  var complaint = ""

  task forget {
    restart on bench.kept

    @complaint = ""
  }

  fn rename(side: Side, text: Str) {
    @complaint = ""
    name = Name.of(unicode.trim(text)) else {
      @complaint = "A name needs 1 to {max_name_length} characters."
      return
    }

    if name == bench.system.name(side.other()) {
      @complaint = "The two substances need different names."
    } else {
      bench.rename(side, name)
    }
  }

  <div class="field-pair">
    for side in Side.all {
      <label>
        if side == :a { "Left substance" } else { "Right substance" }
        <input value={bench.system.name(side)} on.change={rename(side, value)}/>
      </label>
    }
  </div>
  if not @complaint.is_empty() { <p class="complaint" role="alert">{@complaint}</p> }
}
