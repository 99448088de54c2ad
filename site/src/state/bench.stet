// The diagram that's being worked on.
import ../rules/diagram { Fault }
import ../rules/editing { Slide }
import ../rules/systems { Preset, System }

// The diagram as the last finished change left it.
pub var kept = Preset.lead_tin.system()

// What it looks like partway through a drag, which may yet be canceled.
var preview: System? = none

// Why the latest change was stopped, if it was.
pub var stopped_by: Fault? = none

pub live system = @preview else @kept
pub live diagram = @system.diagram
pub live shape = @diagram.shape

pub fn show_slide(slide: Slide) {
  @preview = System { ..@kept, diagram: slide.diagram }
  @stopped_by = slide.stopped_by
}

pub fn keep_preview() { @kept = replace(edit @preview, none) else return }

pub fn drop_preview() {
  @preview = none
  @stopped_by = none
}

pub fn load(preset: Preset) {
  drop_preview()
  @kept = preset.system()
}
