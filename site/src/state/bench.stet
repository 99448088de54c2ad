// The diagram that's being worked on, with its history and its saved copy.
import storage
import extra/undo
import ../rules/diagram { Fault, Side }
import ../rules/editing { Setting, Slide, Wish, straightened, typed }
import ../rules/systems { Name, Preset, System }

// Each tab works on a diagram of its own, and the one that was changed last is there next time.
live saved = storage.slot("diagram", Preset.lead_tin.system())

// The diagram as the last finished change left it.
pub var kept = @saved.value

// What it looks like partway through a drag, which may yet be canceled.
var preview: System? = none

// Why the latest change was stopped, if it was.
pub var stopped_by: Fault? = none

var history = undo.History<System>.new()

pub live system = @preview else @kept
pub live diagram = @system.diagram
pub live shape = @diagram.shape
pub live can_undo = @history.can_undo()
pub live can_redo = @history.can_redo()

pub fn show_slide(slide: Slide) {
  @preview = System { ..@kept, diagram: slide.diagram }
  @stopped_by = slide.stopped_by
}

pub fn keep_preview() {
  previewed = replace(edit @preview, none) else return
  keep(previewed)
}

pub fn drop_preview() {
  @preview = none
  @stopped_by = none
}

pub fn load(preset: Preset) {
  drop_preview()
  keep(preset.system())
}

pub fn enter(setting: Setting, value: Wish) fails Fault {
  drop_preview()
  keep(System { ..@kept, diagram: typed(@kept.diagram, setting, value) })
}

pub fn rename(side: Side, name: Name) {
  drop_preview()
  keep(if side == :a { System { ..@kept, name_a: name } } else { System { ..@kept, name_b: name } })
}

pub fn straighten() {
  drop_preview()
  keep(System { ..@kept, diagram: straightened(@kept.diagram) })
}

// Shows someone else's diagram. It only replaces the saved one if it's then changed.
pub fn borrow(other: System) {
  drop_preview()
  @history.change(edit @kept, it => it = other)
}

fn keep(next: System) {
  if next == @kept { return }
  @history.record(replace(edit @kept, next))
  @saved.set(@kept)
}

pub fn go_back() {
  drop_preview()
  if @history.undo(edit @kept) { @saved.set(@kept) }
}

pub fn go_forward() {
  drop_preview()
  if @history.redo(edit @kept) { @saved.set(@kept) }
}
