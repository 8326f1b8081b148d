// The household as it's saved in this browser. Other files read `home`, and change it by `change`.
import locale
import storage
import time { Date }
import extra/undo
import widgets/toasts
import ./rules/example { example }
import ./rules/household { Household, Refusal }

const storage_key = "whose-sofa"

pub var today = local_today()

var history = undo.History<Household>.new(max_steps: 50)

// A change that leaves everything as it was isn't a step of the history.
var was_change_a_step = false

// The history is dropped when another tab saves, so that Undo can't erase that tab's work.
live slot = storage.slot(
  storage_key,
  example(@today),
  shows_notice: false,
  on.outside_change: forget_history(),
)

pub live home = @slot.value
pub live is_unreadable = @slot.is_unreadable

// A save writes the whole household, so one that works makes up for any that failed.
pub live is_unsaved = @slot.has_failed
pub live can_undo = @history.can_undo()
pub live can_redo = @history.can_redo()

// Makes the change as one step of the history, and saves it.
pub fn change(make_change: pure fn(edit Household) fails Refusal) fails Refusal {
  before = @slot.change(saved => {
    unchanged = copy saved
    make_change(edit saved)
    unchanged
  })

  announce.stop()
  @was_change_a_step = before != @home
  if @was_change_a_step { @history.record(before) }
}

pub fn step_back() {
  announce.stop()
  var restored = copy @home
  if @history.undo(edit restored) { save(restored) }
}

pub fn step_forward() {
  announce.stop()
  var restored = copy @home
  if @history.redo(edit restored) { save(restored) }
}

// While a change is unsaved, the slot doesn't hear other tabs. Its `set` would then erase what they
// have saved, and its `change` goes on failing instead.
fn save(restored: Household) { @slot.change(saved => saved = copy restored) }

// Says what the latest change was, and offers to undo it. Any later change withdraws the offer.
pub action announce(message: Text) {
  restart if running

  if not @was_change_a_step { return toasts.show(message) }
  if await toasts.show_with_button(message, "Undo", duration: 6s) { step_back() }
}

// The latest saved text that couldn't be read. It stays in the slot until something is saved.
pub fn unread_text() -> Text? {
  @slot.read_again()
  if @is_unreadable { Storage.get(:local, storage_key) } else { texts_set_aside().first() }
}

// The unreadable texts that have been saved over, latest first. The slot keeps them under
// "KEY.unread", "KEY.unread.2" and so on.
pub fn texts_set_aside() -> List<Text> {
  Storage.keys(:local)
    .filter(key => key.starts_with("{storage_key}.unread"))
    .sorted_by(key => (key.size, key[..]))
    .reversed()
    .filter_map(key => Storage.get(:local, key))
}

fn forget_history() {
  announce.stop()
  @history.clear()
}

fn local_today() -> Date { locale.local_date(Clock.now()) else time.date(Clock.now()) }

// A tab may stay open overnight, and values depend on the date.
task follow_the_calendar {
  loop {
    await sleep(1m)
    if local_today() != @today { @today = local_today() }
  }
}
