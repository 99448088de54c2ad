// The bar along the top of the page.
import icons { Icon }
import widgets/menus
import ../rules/systems { Preset }
import ../state/bench

pub view Toolbar() {
  <header class="toolbar">
    <hgroup>
      <h1>"Melting Diagram Workbench"</h1>
      <p>"Drag the boundaries, then cool any mixture through them."</p>
    </hgroup>
    <div class="row">
      <PresetMenu/>
    </div>
  </header>
}

view PresetMenu() {
  <menus.Menu popup_class="presets">
    view label() { "Examples" <Icon name={icons.chevron_down}/> }
    for preset in Preset.all {
      <menus.MenuItem aria-label={preset.label} on.click={bench.load(preset)}>
        <span>{preset.label}<small>{preset.note}</small></span>
      </menus.MenuItem>
    }
  </menus.Menu>
}
