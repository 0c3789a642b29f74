// The cellar that a first visit shows. It's built by doing a season's work, so its books balance.
import time { Date }
import ./act { Act, Pour }
import ./book { Book }
import ./shares { Share }
import ./vessel { Liters, VesselId }
import ./wine { Stage }

// The vessels' ids, in the order that `add_vessels` adds them.
const babua = 0
const bebia = 1
const tamada = 2
const alazani = 3
const nino = 4
const giorgi = 5
const mzia = 6
const first_jar = 8

pub fn sample_book(today: Date) -> Book {
  var book = Book()
  add_vessels(edit book)
  work_a_season(edit book, today) catch _ { panic("the sample breaks a rule") }
  book
}

fn add_vessels(edit book: Book) {
  qvevri = [
    ("Babua", 1200), ("Bebia", 900), ("Tamada", 750), ("Alazani", 600),
    ("Nino", 480), ("Giorgi", 350), ("Mzia", 260), ("Patara", 150),
  ]
  for (name, capacity) in qvevri { book.add_vessel(name, :qvevri, capacity) }
  for i, capacity in [30, 25, 20, 10, 5] { book.add_vessel("Jar {i + 1}", :jar, capacity) }
}

fn work_a_season(edit book: Book, today: Date) {
  book.harvest("Khikhvi", :gold, into(nino, 400), ago(today, 96))
  book.harvest("Kisi", :amber, into(tamada, 680), ago(today, 94))
  book.record([pour(nino, giorgi, 345, :settling), :remove(nino, 55, :sediment)], ago(today, 78))
  book.record([:advance(tamada)], ago(today, 75))
  book.record(
    [pour(tamada, alazani, 574, :aging), pour(tamada, first_jar, 30, :aging)],
    ago(today, 58),
  )
  book.record([:remove(tamada, 76, :sediment), :wash(tamada), :advance(giorgi)], ago(today, 58))
  book.harvest("Mtsvane", :straw, into(tamada, 520), ago(today, 55))
  book.harvest("Saperavi", :purple, into(babua, 930), ago(today, 52))
  book.record([pour(babua, bebia, 810, :settling), :remove(babua, 120, :sediment)], ago(today, 30))
  book.record([:wash(babua), :advance(tamada)], ago(today, 29))
  book.record([:remove(giorgi, 75, :bottles), pour(giorgi, mzia, 255, :aging)], ago(today, 16))
  book.record([:remove(giorgi, 15, :sediment), :wash(giorgi)], ago(today, 16))
  book.harvest("Rkatsiteli", :amber, into(babua, 920), ago(today, 12))
  book.harvest("Tavkveri", :ruby, into(giorgi, 270), ago(today, 9))
  book.record_loss(alazani, 22, ago(today, 2), reason: "seeped into the clay")
}

fn into(vessel: VesselId, liters: Liters) -> List<Share> { [Share { vessel, liters }] }

fn pour(from: VesselId, to: VesselId, liters: Liters, stage: Stage) -> Act {
  :pour(Pour { from, to, liters, stage })
}

fn ago(today: Date, days: Int) -> Date { today.plus_days(-days) else today }
