// The cellar book as it's saved in this browser. Every change to it goes through this file.
import locale
import storage
import time { Date }
import ./rules/sample { sample_book }

var sample = sample_book(today())

live slot = storage.slot("cellar-book", @sample, area: :unsent)

pub live book = @slot.value
pub live cellar = @book.cellar

pub fn today() -> Date { locale.local_date(Clock.now()) else time.date(Clock.now()) }
