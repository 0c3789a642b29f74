// The cellar book as it's saved in this browser. Every change to it goes through this file.
import locale
import storage
import time { Date }
import extra/undo
import ./dialogs
import ./rules/act { Act }
import ./rules/book { Book }
import ./rules/sample { sample_book }
import ./rules/shares { Share }
import ./rules/vessel { Amount, Kind, Liters, VesselId }
import ./rules/wine { Color }
import ./unreadable

pub const book_key = "cellar-book"

var sample = sample_book(today())
var history = undo.History<Book>.new(max_steps: 100)

pub var unreadable_texts: List<Text> = []

live slot = storage.slot(book_key, @sample, area: :unsent, on.outside_change: drop_stale_work())
live other_tabs = storage.watch(book_key, on.outside_change: catch_up())

task catch_up_at_start { catch_up() }

pub live book = @slot.value
pub live cellar = @book.cellar
pub live is_sample = @cellar == @sample.cellar
pub live can_undo = @history.can_undo()
pub live can_redo = @history.can_redo()

pub fn today() -> Date { locale.local_date(Clock.now()) else time.date(Clock.now()) }

// After another tab's change, Undo would erase its work, and an open form would be out of date.
fn drop_stale_work() {
  @history.clear()
  dialogs.close()
}

// Takes in whatever is saved. A text that can't be read is put aside at once, before anything can
// replace it. If there's no room for that, the slot won't replace it either.
pub fn catch_up() {
  @slot.read_again()
  var texts = unreadable.copies()
  if @slot.is_unreadable and Storage.get(:unsent, book_key) is some(text) and not texts.has(text) {
    unreadable.put_aside(text)
    texts.push(text)
  }

  @unreadable_texts = texts
}

// If the text was saved over the cellar on show, the slot goes back to the sample when it's erased.
// So that cellar is saved again, and keeps its Undo. It's also saved if it had no room before.
pub fn forget_unreadable(text: Str) {
  catch_up()
  (shown, steps) = (copy @book, copy @history)
  unreadable.erase(text)
  catch_up()
  if @book != shown or @slot.has_failed { save(shown) }
  @history = steps
}

fn save(changed: Book) { @slot.set(changed) }

// Makes a change that Undo takes back as one step. If it fails, nothing is saved.
pub fn change<E>(make_change: fn(edit Book) fails E) fails E {
  catch_up()
  var changed = copy @book
  @history.change(edit changed, make_change)
  save(changed)
}

pub fn undo_change() {
  catch_up()
  var changed = copy @book
  if @history.undo(edit changed) { save(changed) }
}

pub fn redo_change() {
  catch_up()
  var changed = copy @book
  if @history.redo(edit changed) { save(changed) }
}

pub fn record(acts: [Act]) {
  day = today()
  change(it => it.record(acts, day))
}

pub fn record_loss(from: VesselId, liters: Liters, reason: Str) {
  day = today()
  change(it => it.record_loss(from, liters, day, reason: reason))
}

pub fn correct_loss(line: Size, really_lost: Amount) {
  day = today()
  change(it => it.correct_loss(line, really_lost, day))
}

pub fn harvest(name: Str, color: Color, shares: [Share]) {
  day = today()
  change(it => it.harvest(name, color, shares, day))
}

// Edits a vessel, or adds one if there's no id.
pub fn save_vessel(id: VesselId?, name: Str, kind: Kind, capacity: Liters) {
  change(it => {
    if id is some(known) {
      it.edit_vessel(known, name, kind, capacity)
    } else {
      it.add_vessel(name, kind, capacity)
    }
  })
}
