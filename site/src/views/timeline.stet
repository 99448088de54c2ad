// What happens to the sample, in order. Each step is a button that takes the sample there.
import icons { Icon }
import ../rules/timing { time_of }
import ../rules/units { temperature_text }
import ../rules/wording { composition_text }
import ../state/bench
import ../state/comparing
import ../state/crucible

pub view Timeline() {
  live latest = crucible.chapters.find_last_where(chapter => {
    time_of(crucible.sample, chapter.instant) <= crucible.time
  })

  <section class="timeline">
    <header>
      <h2>"Cooling a melt of {composition_text(bench.system, crucible.overall)}"</h2>
      <KeptCurves/>
    </header>
    <ol>
      for i, chapter in crucible.chapters {
        <li>
          <button
            class="plain"
            aria-current={if @latest == i { "step" } else { "false" }}
            on.click={crucible.show(crucible.overall, chapter.instant)}
          >
            <b>{temperature_text(chapter.instant.temperature)}</b>
            <strong>{chapter.title}</strong>
            <span>{chapter.text}</span>
          </button>
        </li>
      }
    </ol>
  </section>
}

view KeptCurves() {
  <div class="row" tabindex="-1">
    for kept in comparing.kept {
      name = composition_text(bench.system, kept.overall)
      <button
        class="small ghost kept-{kept.color}"
        aria-label="Remove the curve for {name}"
        on.click={comparing.forget(kept.overall)}
      >
        <i class="swatch"></i>{name}<Icon name={icons.x}/>
      </button>
    }
    <button
      class="small"
      disabled={not comparing.can_keep(crucible.overall)}
      on.click={comparing.keep(crucible.overall)}
    >
      <Icon name={icons.pin}/>"Keep curve to compare"
    </button>
  </div>
}
