// Short ways for tests to set up a cellar.
import time { Date }
import ./act { Act, Pour }
import ./cellar { Cellar }
import ./vessel { Contents, Liters, Lot, VesselId }
import ./wine { WineId }

pub fn fermenting(wine: WineId, liters: Liters) -> Contents {
  :holds(Lot { wine, stage: :fermenting, liters })
}

pub fn settling(wine: WineId, liters: Liters) -> Contents {
  :holds(Lot { wine, stage: :settling, liters })
}

pub fn aging(wine: WineId, liters: Liters) -> Contents {
  :holds(Lot { wine, stage: :aging, liters })
}

pub fn to_age(from: VesselId, to: VesselId, liters: Liters) -> Act {
  :pour(Pour { from, to, liters, stage: :aging })
}

// The wines are Kisi, Mtsvane and Saperavi. The vessels are V0, V1 and so on, and those of up to
// 50 L are jars.
pub fn cellar_of(vessels: [(Liters, Contents)]) -> Cellar {
  var cellar = Cellar()
  for name in ["Kisi", "Mtsvane", "Saperavi"] { _ = cellar.add_wine(name, :amber) }
  for id, (capacity, contents) in vessels {
    cellar.add_vessel("V{id}", if capacity <= 50 { :jar } else { :qvevri }, capacity)
    if contents is :holds(lot) {
      cellar.harvest(lot.wine, id, lot.liters)
      while not cellar.vessels[id].is_at(lot.stage) { cellar.apply(:advance(id)) }
    } else if contents == :unwashed {
      cellar.harvest(0, id, 1)
      cellar.apply(:remove(id, 1, :loss))
    }
  }

  cellar
}

pub fn day() -> Date { Date.parse("2026-11-20") else panic("that is a date") }
