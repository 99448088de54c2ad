// A short guide to reading a diagram, and to the page's keys.
import widgets/dialog

pub view Help(on.close, children: view()) {
  <dialog.Dialog class="help" aria-label="How to read the diagram" on.close={on.close()}>
    <h2>"How to read the diagram"</h2>
    <p>
      "Each point is a mixture at a temperature, and its region names the one or two phases that are there. "
      "L is the liquid. α is the left-hand solid with some of the other substance dissolved in it, and β is the right-hand one."
    </p>
    <dl>
      <dt>"Liquidus"</dt>
      <dd>"Freezing starts here, and the cooling curve bends."</dd>
      <dt>"Solidus"</dt>
      <dd>"A mixture that's near an edge finishes freezing here."</dd>
      <dt>"Eutectic line"</dt>
      <dd>
        "Any other mixture finishes here, and its cooling pauses. This line is the only place where three phases meet."
      </dd>
      <dt>"Solvus"</dt>
      <dd>"A solid can hold no more of the other substance, so a second solid appears."</dd>
      <dt>"Compound"</dt>
      <dd>
        "γ is a solid of one fixed composition, drawn as an upright line. It melts at a peak, and each side of it has a eutectic of its own."
      </dd>
      <dt>"Tie line"</dt>
      <dd>
        "The level line through a sample. Its ends are the phases' compositions, and there's more of the nearer one."
      </dd>
    </dl>
    <h2>"Keys"</h2>
    <p>
      "Tab to a handle or to the sample, and move it with the arrow keys. Shift makes ten steps."
    </p>
    children()
    <footer><button class="primary" on.click={on.close()}>"Close"</button></footer>
  </dialog.Dialog>
}
