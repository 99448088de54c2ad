// Links that carry a diagram and the number of a set of questions, after their "#".
import browser { window }
import json { Json }
import router
import widgets/toasts
import ../quiz/paper { SetNumber }
import ../rules/systems { System }
import ./bench
import ./crucible
import ./quiz

data Shared { system: System, set_number: SetNumber }
Shared is Json

// The diagram that the address holds, if it's a link that was opened.
var opened: System? = none

task open_link {
  restart on router.fragment()

  if router.fragment().is_empty() { return }
  shared = json.try_decode<Shared>(router.fragment()) else {
    toasts.show("That link doesn't hold a legal diagram. It may have been cut short.", kind: :error)
    return
  }

  bench.borrow(shared.system)
  crucible.refill()
  quiz.choose_set(shared.set_number)
  @opened = shared.system
}

// Once the diagram has been changed the link has to go, or a reload would undo the change. Until
// then it has to stay, since its diagram isn't saved anywhere else.
task forget_link {
  run while @opened is some(system) and system != bench.kept

  router.replace(Href.on_this_site(path()) else return)
  @opened = none
}

fn path() -> Text { router.url.cut('#').0 }

pub action copy_link() {
  skip if running

  shared = Shared { system: bench.kept, set_number: quiz.set_number }
  link = "{window.origin}{path()}#{json.encode(shared).percent_encode()}"
  if await Clipboard.write(link) {
    toasts.show("Copied a link to this diagram and its questions.", kind: :success)
  } else {
    toasts.show("This browser wouldn't copy the link.", kind: :error)
  }
}
