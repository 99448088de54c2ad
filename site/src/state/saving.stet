// What the browser keeps: the diagram that was changed or chosen last, and those that it replaced.
import page
import storage
import widgets/dialog
import ../rules/shelf { Shelf, is_example }
import ../rules/systems { Preset, System }
import ../rules/titles { titles }

// A diagram at one step of a tab's history. Changes keep its `origin`, and opening another diagram
// starts a new one.
pub data Version { system: System, origin: Int = 0 }

live saved = storage.slot("diagram", Preset.lead_tin.system())
live shelved = storage.slot("shelf", Shelf {}, shows_notice: false)

pub live own_diagrams = @shelved.value.systems
pub live own_titles = titles(@own_diagrams)

// What this tab saved last, or else what it found when it opened.
pub var latest = Version { system: @saved.value }

// The diagram on show isn't saved, because the one that it would replace couldn't be listed.
var is_held_back = false

pub live is_list_refused = @is_held_back or @shelved.has_failed

pub fn save(next: Version) {
  // A tab that was asleep hasn't heard of the others' saves.
  @saved.read_again()
  replaced = @saved.value
  is_ordinary_change =
    replaced == @latest.system and next.origin == @latest.origin and not is_held_elsewhere()
  @is_held_back = next.system != replaced and not is_ordinary_change and not put_away(replaced)
  if @is_held_back { return }
  @latest = next
  if next.system == replaced { return }
  @saved.set(next.system)
  hold()
}

// Returns whether the diagram can be had again after a reload.
fn put_away(system: System) -> Bool {
  if is_example(system) { return true }
  @shelved.change(it => it.add(system))
  not @shelved.has_failed
}

pub action ask_to_remove(system: System, title: Text) {
  skip if running

  is_sure = await dialog.confirm(
    "Remove this diagram from your list?",
    detail: "{title}. This can't be undone.",
    accept: "Remove",
    is_destructive: true,
  )

  if is_sure { @shelved.change(it => it.remove(system)) }
}

// One open tab holds the saved diagram, so that a tab which opens on it later counts as another
// tab, and a visit next week doesn't. A tab that's killed never lets go, which at worst lists a
// diagram needlessly.
const holder_key = "holder"
var tab_id = page.uuid()

fn holder() -> Text? { Storage.get(:local, holder_key) }

fn is_held_elsewhere() -> Bool { holder() is some(id) and id != @tab_id }

fn hold() { _ = Storage.set(:local, holder_key, @tab_id) }

task hold_while_open {
  loop {
    if holder() is none { hold() }
    await Window.wait_for(["pagehide"])
    if holder() == @tab_id { _ = Storage.set(:local, holder_key, none) }
    await Window.wait_for(["pageshow"])
  }
}
