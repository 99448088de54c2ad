// The set of questions, and what has been replied to them.
import ../quiz/marking { Verdict }
import ../quiz/paper { SetNumber }
import ../quiz/question { Question }
import ./bench

pub data Attempt { reply: Text = "", verdict: Verdict? = none, is_revealed: Bool = false }

pub fn Attempt.is_over(self) -> Bool { @is_revealed or @verdict == :right }

pub var set_number: SetNumber = 1

// An attempt is filed under its question's words and answer. So if a change to the diagram alters a
// question, the new one starts blank, and Undo brings the old attempt back.
var attempts = Map<Text, Attempt>()

// They follow the diagram once a drag is over.
pub live questions = paper.write(bench.kept, @set_number)
pub live solved = @questions.count(question => attempt_at(question).verdict == :right)
pub live is_started = @questions.any(question => attempt_at(question) != Attempt {})

fn file_name(question: Question) -> Text { "{question.prompt} {question.answer.text()}" }

pub fn attempt_at(question: Question) -> Attempt {
  filed = @attempts.get(file_name(question)) else return Attempt {}
  Attempt { ..filed, verdict: filed.verdict.map(verdict => question.answer.restate(verdict)) }
}

pub fn choose_set(number: SetNumber) { @set_number = number }

pub fn draft(question: Question, reply: Str) { @attempts[file_name(question)] = Attempt { reply } }

pub fn submit(question: Question, reply: Str) {
  if attempt_at(question).is_over() { return }
  @attempts[file_name(question)] = Attempt { reply, verdict: question.answer.mark(reply) }
}

pub fn reveal_answer(question: Question) {
  @attempts.get_or_insert(file_name(question), Attempt {}).is_revealed = true
}

pub fn start_over() {
  for question in copy @questions { @attempts.swap_remove(file_name(question)) }
}
