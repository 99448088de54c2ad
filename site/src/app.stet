// A workbench for two-substance melting diagrams. README.md says how the code is laid out.
import site
import ./views/board { Board }
import ./views/toolbar { Toolbar }

const config = site.Config { base: "./" }

view Page() {
  <div class="page">
    <Toolbar/>
    <main class="workbench">
      <section class="stage" aria-label="Diagram and cooling curve">
        <div class="figures"><Board/></div>
      </section>
    </main>
  </div>
}
