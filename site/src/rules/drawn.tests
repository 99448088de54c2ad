// The diagrams that tests share. Varied ones are made by dragging a preset about as a person might.
import ./compound { with_compound }
import ./cooling { Sample }
import ./diagram { Diagram, Side }
import ./editing { Setting, slide, value_of }
import ./systems { Preset, System }
import ./units { Share, whole }

pub const one_eutectic_examples =
  Preset.all.filter(preset => not preset.system().diagram.shape.has_compound())

expect one_eutectic_examples.size == 7

// For a test in which the substances' names don't matter.
pub fn system_of(diagram: Diagram) -> System { System { name_a: "A", name_b: "B", diagram } }

pub type Distance = Int where -12_000 <= it <= 12_000

// If it `gains_compound`, the preset is given one first, unless it has one.
pub data Dragged { preset: Preset, gains_compound: Bool = false, moves: List<(Setting, Distance)> }

pub fn Dragged.diagram(self) -> Diagram {
  var diagram = @preset.system().diagram
  if @gains_compound and not diagram.shape.has_compound() {
    diagram = with_compound(diagram) catch _ { panic("every preset has room for a compound") }
  }

  for (setting, distance) in @moves {
    if not setting.is_on(diagram.shape) { continue }
    diagram = slide(diagram, setting, value_of(diagram.shape, setting) + distance).diagram
  }

  diagram
}

pub fn Dragged.system(self) -> System { system_of(@diagram()) }

// The compositions at which the cooling changes its kind are rare, so they have cases of their own.
pub type Choice = anywhere(Share) | eutectic(Side) | limit_a | limit_b | compound

pub fn Dragged.sample(self, choice: Choice) -> Sample {
  diagram = @diagram()
  overall = match choice {
    :anywhere(share) => share
    :eutectic(side) => diagram.shape.foot(side.slope()).share
    :limit_a => diagram.shape.a.limit
    :limit_b => whole - diagram.shape.b.limit
    :compound => diagram.shape.top(diagram.shape.facing(:a)).share
  }

  Sample { diagram, overall }
}
