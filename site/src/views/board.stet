// The diagram on the page.
import ../state/bench
import ../state/layout
import ./chart { Chart }

pub view Board() {
  live frame = layout.plot.frame

  <div class="board">
    <svg
      id="diagram"
      viewBox="0 0 {@frame.width} {@frame.height}"
      role="group"
      aria-label="Melting diagram"
    >
      <Chart system={bench.system} plot={layout.plot} shows_names={true}/>
    </svg>
  </div>
}
