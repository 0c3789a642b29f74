// The cellar book as it's saved in this browser. Every change to it goes through this file.
import locale
import storage
import time { Date }
import extra/undo
import ./dialogs
import ./rules/act { Act }
import ./rules/book { Book }
import ./rules/sample { sample_book }
import ./rules/shares { Share }
import ./rules/vessel { Kind, Liters, VesselId }
import ./rules/wine { Color }

var sample = sample_book(today())
var history = undo.History<Book>.new(max_steps: 100)

live slot =
  storage.slot("cellar-book", @sample, area: :unsent, on.outside_change: drop_stale_work())

pub live book = @slot.value
pub live cellar = @book.cellar
pub live is_sample = @cellar == @sample.cellar
pub live is_unreadable = @slot.is_unreadable
pub live can_undo = @history.can_undo()
pub live can_redo = @history.can_redo()

pub fn today() -> Date { locale.local_date(Clock.now()) else time.date(Clock.now()) }

// After another tab's change, Undo would erase its work, and an open form would be out of date.
fn drop_stale_work() {
  @history.clear()
  dialogs.close()
}

// Takes in whatever another tab has saved.
pub fn catch_up() { @slot.read_again() }

// Makes a change that Undo takes back as one step. If it fails, nothing is saved.
pub fn change<E>(make_change: fn(edit Book) fails E) fails E {
  catch_up()
  var changed = copy @book
  @history.change(edit changed, make_change)
  @slot.set(changed)
}

pub fn undo_change() {
  catch_up()
  var changed = copy @book
  if @history.undo(edit changed) { @slot.set(changed) }
}

pub fn redo_change() {
  catch_up()
  var changed = copy @book
  if @history.redo(edit changed) { @slot.set(changed) }
}

pub fn record(acts: [Act], reason: Str = "") {
  day = today()
  change(it => it.record(acts, day, reason: reason))
}

pub fn harvest(name: Str, color: Color, shares: [Share]) {
  day = today()
  change(it => it.harvest(name, color, shares, day))
}

// Corrects a vessel, or adds one if there's no id.
pub fn save_vessel(id: VesselId?, name: Str, kind: Kind, capacity: Liters) {
  change(it => {
    if id is some(known) {
      it.correct_vessel(known, name, kind, capacity)
    } else {
      it.add_vessel(name, kind, capacity)
    }
  })
}
