// What happens to the sample, in order. Each step is a button that takes the sample there.
import ../rules/timing { time_of }
import ../rules/units { temperature_text }
import ../rules/wording { composition_text }
import ../state/bench
import ../state/crucible

pub view Timeline() {
  live latest = crucible.chapters.find_last_where(chapter => {
    time_of(crucible.sample, chapter.instant) <= crucible.time
  })

  <section class="timeline">
    <h2>"Cooling a melt of {composition_text(bench.system, crucible.overall)}"</h2>
    <ol>
      for i, chapter in crucible.chapters {
        <li>
          <button
            class="plain"
            aria-current={if @latest == i { "step" } else { "false" }}
            on.click={crucible.show(crucible.overall, chapter.instant)}
          >
            <b>{temperature_text(chapter.instant.temperature)}</b>
            <strong>{chapter.title}</strong>
            <span>{chapter.text}</span>
          </button>
        </li>
      }
    </ol>
  </section>
}
