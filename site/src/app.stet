// A workbench for two-substance melting diagrams. README.md says how the code is laid out.
import site
import widgets/dialog
import widgets/shortcuts
import widgets/tabs
import widgets/toasts
import widgets/tooltips
import ./state/bench
import ./state/dragging
import ./state/layout { Pane }
import ./views/board { Board, Notice }
import ./views/cooling_curve { CoolingCurve, Player }
import ./views/help { Help }
import ./views/numbers { Numbers }
import ./views/questions { Questions }
import ./views/readout { Readout }
import ./views/timeline { Timeline }
import ./views/toolbar { Toolbar }
import ./views/worksheet { Worksheet }

const config = site.Config { base: "./" }

type Command = undo | redo | cancel | help

const commands: List<shortcuts.Command<Command>> = [
  shortcuts.Command { id: Command.undo, label: "Undo", keys: "mod+z" },
  shortcuts.Command { id: Command.redo, label: "Redo", keys: "mod+shift+z" },
  shortcuts.Command { id: Command.cancel, label: "Cancel a drag", keys: "escape" },
  shortcuts.Command { id: Command.help, label: "Help", keys: "?" },
]

var shows_help = false

fn run(command: Command) {
  match command {
    :undo => bench.go_back()
    :redo => bench.go_forward()
    :cancel => dragging.cancel()
    :help => @shows_help = true
  }
}

view Page() {
  var listener = shortcuts.Listener()

  <div
    class="page"
    on.keydown={if @listener.press(event, commands) is some(command) { run(command) }}
  >
    <Toolbar on.help={run(:help)}/>
    <main class="workbench">
      <section class="stage" aria-label="Diagram and cooling curve">
        <div class="figures">
          <Notice/>
          <Board/>
          <Player/>
          <CoolingCurve/>
        </div>
        <Timeline/>
      </section>
      <Panel/>
    </main>
    <Worksheet/>
    if @shows_help {
      <Help on.close={@shows_help = false}><shortcuts.Sheet commands={commands}/></Help>
    }
    <dialog.ConfirmDialog/>
    <toasts.ToastList/>
    <tooltips.Tooltips/>
  </div>
}

view Panel() {
  <aside class="panel">
    <tabs.Tabs
      id="panes"
      aria-label="Panels"
      items={Pane.all}
      selected={layout.pane}
      on.select={layout.open(value)}
    >
      view label(pane) { {pane.label} }
    </tabs.Tabs>
    <tabs.Panel id="panes">
      match layout.pane {
        :sample => <Readout/>
        :questions => <Questions/>
        :numbers => <Numbers/>
      }
    </tabs.Panel>
  </aside>
}
