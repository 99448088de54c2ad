// The diagram that's being worked on.
import ../rules/systems { Preset }

pub var system = Preset.lead_tin.system()

pub live shape = @system.diagram.shape

pub fn load(preset: Preset) { @system = preset.system() }
