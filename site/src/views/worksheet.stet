// What's printed in place of the page: the diagram and its questions, and then the answers.
import ../drawing/frame { Frame }
import ../drawing/plot { Plot }
import ../rules/diagram { Side }
import ../rules/units { brief }
import ../state/bench
import ../state/layout
import ../state/quiz
import ./chart { Chart, RegionNames }

pub view Worksheet() {
  live system = bench.kept
  live shape = @system.diagram.shape
  live frame = Frame {
    width: 680.0,
    height: 440.0,
    left: 46.0,
    floor: @shape.floor,
    ceiling: @shape.ceiling,
  }

  live plot = Plot { shape: @shape, frame: @frame }
  live title = "{@system.name_a}–{@system.name_b} melting diagram, set {quiz.set_number}"
  live masses = Side.all.filter_map(side => {
    @system.molar_mass(side).map(mass => "{@system.name(side)}, {brief(mass)} g/mol")
  })

  <article class="worksheet light">
    <header><h1>{@title}</h1><p>"Name:"</p></header>
    <svg viewBox="0 0 {@frame.width} {@frame.height}" role="img" aria-label="Printed diagram">
      <Chart system={@system} plot={@plot}/>
      if layout.shows_names {
        <RegionNames system={@system} plot={@plot} marker={[]}/>
      }
    </svg>
    if not @masses.is_empty() { <p class="masses">"Molar masses: {@masses.join("; ")}."</p> }
    <ol class="asked">
      for question in quiz.questions key question.topic { <li>{question.prompt}</li> }
    </ol>
    <section class="key">
      <h2>"Answers: {@title}"</h2>
      <ol>
        for question in quiz.questions key question.topic {
          <li><strong>"{question.answer.text()}. "</strong>{question.working}</li>
        }
      </ol>
    </section>
  </article>
}
