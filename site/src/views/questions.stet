// The questions on the page, where a student can have each answer checked.
import icons { Icon }
import ../quiz/paper { last_set }
import ../quiz/question { Question }
import ../state/crucible
import ../state/quiz

pub view Questions() {
  <div class="questions">
    <header>
      <div class="row">
        <button
          class="ghost icon"
          aria-label="Previous set"
          disabled={quiz.set_number == 1}
          on.click={quiz.choose_set(quiz.set_number - 1)}
        >
          <Icon name={icons.chevron_left}/>
        </button>
        <h2>"Set {quiz.set_number}"</h2>
        <button
          class="ghost icon"
          aria-label="Next set"
          disabled={quiz.set_number == last_set}
          on.click={quiz.choose_set(quiz.set_number + 1)}
        >
          <Icon name={icons.chevron_right}/>
        </button>
      </div>
      <p class="score" role="status">"{quiz.solved} of {quiz.questions.size} solved"</p>
      <button class="small" disabled={not quiz.is_started} on.click={quiz.start_over()}>
        "Start over"
      </button>
    </header>
    <ol>
      for i, question in quiz.questions key question.topic {
        <Card number={i + 1} question={question}/>
      }
    </ol>
  </div>
}

view Card(number: Int, question: Question) {
  live attempt = quiz.attempt_at(question)

  <li
    id="question-{number}"
    class="question"
    class.solved={@attempt.verdict == :right}
    tabindex="-1"
  >
    <h3>"{number}. {question.topic}"</h3>
    <p class="prompt">{question.prompt}</p>
    match question.answer {
      :choice(options, _) => <Options
        label="Answer {number}"
        question={question}
        options={options}
      />
      :quantity(quantity) => <Entry
        label="Answer {number}"
        question={question}
        unit={quantity.unit.text()}
      />
      :ratio(_) => <Entry label="Answer {number}" question={question} unit="m : n"/>
    }
    <div role="status">
      if @attempt.is_over() {
        <Solution question={question} is_right={@attempt.verdict == :right}/>
      } else {
        match @attempt.verdict {
          some(:wrong) => <p class="complaint">"Not quite. Try again."</p>
          some(:not_yet(ends)) => <p class="complaint">
            "Not yet. Check your reading: the tie line runs {ends}."
          </p>

          // No formula has this ratio, so the example gives nothing away.
          some(:unreadable) if question.answer is :ratio(_) => <p class="complaint">
            "Type a ratio: two numbers with a colon between them, such as 7:8."
          </p>
          some(:unreadable) => <p class="complaint">
            "Type one number, such as 42.5, in the unit that's shown."
          </p>
          else => {}
        }
      }
    </div>
    if @attempt.is_over() {
      <button class="link" on.click={show_on_diagram(question)}>"Show it on the diagram"</button>
    } else {
      <button class="link" on.click={quiz.reveal_answer(question)}>"Show the answer"</button>
    }
  </li>
}

fn show_on_diagram(question: Question) {
  crucible.show(question.overall, question.instant)
  if question.mass is some(mass) { crucible.set_mass(mass) }
  Window.scroll_into_view("diagram")
}

view Options(label: Str, question: Question, options: [Text]) {
  live attempt = quiz.attempt_at(question)

  <div class="options" role="group" aria-label={label}>
    for i, option in options key i {
      <button
        class="small"
        aria-pressed={@attempt.reply == option}
        disabled={@attempt.is_over()}
        on.click={quiz.submit(question, option)}
      >
        {option}
      </button>
    }
  </div>
}

view Entry(label: Str, question: Question, unit: Str) {
  live attempt = quiz.attempt_at(question)

  <form class="reply" on.submit={quiz.submit(question, @attempt.reply)}>
    <span class="input">
      <input
        aria-label={label}
        autocomplete="off"
        readonly={@attempt.is_over()}
        value={@attempt.reply}
        on.input={quiz.draft(question, value)}
      />
      <span class="unit">{unit.trim()}</span>
    </span>
    <button disabled={@attempt.is_over()}>"Check"</button>
  </form>
}

view Solution(question: Question, is_right: Bool) {
  <p class="solution">
    <strong>
      if is_right { "Right: " } else { "Answer: " } "{question.answer.text()}. "
    </strong>
    {question.working}
  </p>
}
