// The plan that the page shows, which is saved in the browser, and what follows from it. Every
// change goes through `change`, so every change can be undone.
import storage
import extra/undo
import ./draft { TrayDraft }
import ./example
import ./rules/arrange
import ./rules/bookings
import ./rules/kitchen { Kitchen, Spot }
import ./rules/plan_file
import ./rules/remedies { Remedy }
import ./rules/round { Loading, Refusal }
import ./rules/timetable
import ./rules/tray { Tray }
import ./rules/warnings

var history = undo.History<Kitchen>.new(max_steps: 200)

// Undoing after another tab's change would erase that tab's work.
live store = storage.slot(
  "kitchen",
  example.class(),
  from_text: plan_file.read,
  on.outside_change: @history.clear(),
)

pub live kitchen = @store.value
pub live is_unreadable = @store.is_unreadable
pub live can_undo = @history.can_undo()
pub live can_redo = @history.can_redo()

pub live firings = @kitchen.ovens.map(oven => timetable.firings(oven, @kitchen.lesson.opens))
pub live booked = bookings.by_tray(@kitchen)
pub live all_warnings = warnings.in_kitchen(@kitchen)

fn change<R: Owned, E>(make_change: pure fn(edit Kitchen) -> R fails E) -> R fails E {
  before = copy @kitchen
  result = @store.change(make_change)
  if @kitchen != before { @history.record(before) }
  result
}

pub fn undo() {
  var restored = copy @kitchen
  if @history.undo(edit restored) { @store.set(restored) }
}

pub fn redo() {
  var restored = copy @kitchen
  if @history.redo(edit restored) { @store.set(restored) }
}

pub fn set_loading(oven: Size, round: Size, loading: Loading) {
  change(it => it.set_loading(oven, round, loading))
}

pub fn place(id: Int, spot: Spot) { change(it => it.place(id, spot)) }

pub fn send_to_bench(id: Int) { change(it => it.send_to_bench(id)) }

pub fn save(form: TrayDraft, shown: Tray?) -> (Tray, Refusal?) {
  change(it => form.save_to(edit it, shown))
}

pub fn remove(id: Int) { _ = change(it => it.lift(id)) }

pub fn place_waiting() { change(it => arrange.place_waiting(edit it)) }

pub fn plan_afresh() {
  change(it => {
    it.empty_ovens()
    arrange.place_waiting(edit it)
  })
}

pub fn empty_ovens() { change(it => it.empty_ovens()) }

pub fn apply(remedy: Remedy) { change(it => remedy.apply(edit it)) }

pub fn replace_with(other: Kitchen) { change(it => it = copy other) }
