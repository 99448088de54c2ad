// Why an entry wasn't taken, and how long the page goes on saying so.
import ../state/bench
import ../state/crucible

// What an entry fails with if it can't be taken.
pub data Refusal { reason: Text }

// What an entry sets, which decides how long its refusal is shown. Every refusal goes at the next
// entry in its row, or when its tab is left. None goes because the sample cools, which would clear
// it before it could be read.
pub table Subject | goes_when_diagram_changes: Bool | goes_when_sample_is_placed: Bool {
  diagram         | true                            | false
  sample_place    | true                            | true
  sample_mass     | false                           | false
}

// The one message that a row of controls shares. `Complaint` draws it.
pub helper complaint() {
  pub var reason: Text? = none
  var subject = Subject.diagram

  // Makes an entry, and keeps the reason if it's refused.
  pub fn attempt(about: Subject, entry: fn() fails Refusal) {
    @reason = none
    @subject = about
    entry() catch refusal { @reason = refusal.reason }
  }

  task follow_diagram {
    restart on bench.kept

    if @subject.goes_when_diagram_changes { @reason = none }
  }

  task follow_sample {
    restart on crucible.placings

    if @subject.goes_when_sample_is_placed { @reason = none }
  }
}

pub view Complaint(of: complaint) {
  if of.reason is some(reason) { <p class="complaint" role="alert">{reason}</p> }
}
