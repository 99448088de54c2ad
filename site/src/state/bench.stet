// The diagram that's being worked on, with its history.
import extra/undo
import ../rules/compound { NoRoom, with_compound, without_compound }
import ../rules/diagram { Fault, Side }
import ../rules/editing { Setting, Slide, Wish, straightened, typed }
import ../rules/systems { Name, System }
import ../rules/units { MolarMass }
import ./saving { Version }

// Each tab works on a diagram of its own, and the one that was changed last is there next time.
var current = saving.latest
var diagrams_opened = 0

// The diagram as the last finished change left it.
pub live kept = @current.system

// What it looks like partway through a drag, which may yet be canceled.
var preview: System? = none

// Why the latest change was stopped, if it was.
pub var stopped_by: Fault? = none

var history = undo.History<Version>.new()

pub live system = @preview else @kept
pub live diagram = @system.diagram
pub live shape = @diagram.shape
pub live can_undo = @history.can_undo()
pub live can_redo = @history.can_redo()

pub fn show_slide(slide: Slide) {
  @preview = System { ..@kept, diagram: slide.diagram }
  @stopped_by = slide.stopped_by
}

pub fn keep_preview() {
  previewed = replace(edit @preview, none) else return
  keep(previewed)
}

pub fn drop_preview() {
  @preview = none
  @stopped_by = none
}

pub fn load(other: System) {
  borrow(other)
  saving.save(@current)
}

pub fn enter(setting: Setting, value: Wish) fails Fault {
  drop_preview()
  keep(System { ..@kept, diagram: typed(@kept.diagram, setting, value) })
}

pub fn rename(side: Side, name: Name) {
  drop_preview()
  keep(if side == :a { System { ..@kept, name_a: name } } else { System { ..@kept, name_b: name } })
}

pub fn straighten() {
  drop_preview()
  keep(System { ..@kept, diagram: straightened(@kept.diagram) })
}

pub fn add_compound() fails NoRoom {
  drop_preview()
  keep(System { ..@kept, diagram: with_compound(@kept.diagram) })
}

// The molar masses go too, since they could no longer be seen or changed.
pub fn remove_compound() {
  drop_preview()
  plain = without_compound(@kept.diagram)
  keep(System { ..@kept, diagram: plain, molar_mass_a: none, molar_mass_b: none })
}

pub fn set_molar_mass(side: Side, mass: MolarMass?) {
  drop_preview()
  keep(
    if side == :a {
      System { ..@kept, molar_mass_a: mass }
    } else {
      System { ..@kept, molar_mass_b: mass }
    }
  )
}

// Shows someone else's diagram. It only replaces the saved one if it's then changed.
pub fn borrow(other: System) {
  drop_preview()
  if other != @kept { @history.record(@current) }
  @diagrams_opened += 1
  @current = Version { system: other, origin: @diagrams_opened }
}

fn keep(next: System) {
  if next == @kept { return }
  @history.record(@current)
  @current.system = next
  saving.save(@current)
}

pub fn go_back() {
  drop_preview()
  if @history.undo(edit @current) { saving.save(@current) }
}

pub fn go_forward() {
  drop_preview()
  if @history.redo(edit @current) { saving.save(@current) }
}
