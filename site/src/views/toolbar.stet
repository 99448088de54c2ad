// The bar along the top of the page.
import icons { Icon }
import widgets/menus
import ../rules/systems { Preset, System }
import ../state/bench
import ../state/crucible
import ../state/layout
import ../state/saving
import ../state/sharing

pub view Toolbar(on.help) {
  <header class="toolbar">
    <hgroup>
      <h1>"Melting Diagram Workbench"</h1>
      <p>"Drag the boundaries, then cool any mixture through them."</p>
    </hgroup>
    <div class="row">
      <PresetMenu/>
      <Tool
        label="Undo"
        icon={icons.undo_2}
        disabled={not bench.can_undo}
        on.click={bench.go_back()}
      />
      <Tool
        label="Redo"
        icon={icons.redo_2}
        disabled={not bench.can_redo}
        on.click={bench.go_forward()}
      />
      <Tool
        label="Region names"
        icon={icons.tag}
        aria-pressed={layout.shows_names}
        on.click={layout.toggle_names()}
      />
      <Tool label="Copy link" icon={icons.link} on.click={sharing.copy_link()}/>
      <Tool label="Print a worksheet" icon={icons.printer} on.click={Window.print()}/>
      <Tool label="Help" icon={icons.circle_help} on.click={on.help()}/>
    </div>
  </header>
  <div role="alert">
    if saving.is_list_refused {
      <p class="alert danger unsaved">
        "This browser wouldn't store the list of your diagrams, so a reload may undo what you've just done. Copy a link to keep the diagram that's on show."
      </p>
    }
  </div>
}

fn load(system: System) {
  bench.load(system)
  crucible.refill()
}

view PresetMenu() {
  <menus.Menu popup_class="presets">
    view label() { "Examples" <Icon name={icons.chevron_down}/> }
    for preset in Preset.all {
      <menus.MenuItem aria-label={preset.label} on.click={load(preset.system())}>
        <span>{preset.label}<small>{preset.note}</small></span>
      </menus.MenuItem>
    }
    if not saving.own_diagrams.is_empty() { <OwnDiagrams/> }
  </menus.Menu>
}

view OwnDiagrams() {
  <div role="group" aria-labelledby="own-diagrams">
    <p id="own-diagrams">"Your diagrams"</p>
    for i, system in saving.own_diagrams key system {
      title = saving.own_titles[i]
      <div class="own-row">
        <menus.MenuItem class="own-diagram" on.click={load(system)}>{title}</menus.MenuItem>
        <menus.MenuItem aria-label="Remove {title}" on.click={saving.ask_to_remove(system, title)}>
          <Icon name={icons.trash_2}/>
        </menus.MenuItem>
      </div>
    }
  </div>
}

view Tool(label: Str, icon: icons.Drawing, ...button) {
  <button class="ghost icon" aria-label={label} data-tip={label} ...><Icon name={icon}/></button>
}
