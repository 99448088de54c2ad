// A workbench for two-substance melting diagrams. README.md says how the code is laid out.
import site
import ./state/dragging
import ./views/board { Board, Notice }
import ./views/toolbar { Toolbar }

const config = site.Config { base: "./" }

view Page() {
  <div class="page" on.keydown.escape={dragging.cancel()}>
    <Toolbar/>
    <main class="workbench">
      <section class="stage" aria-label="Diagram and cooling curve">
        <Notice/>
        <div class="figures"><Board/></div>
      </section>
    </main>
  </div>
}
