// Short ways for tests to set up a cellar.
import time { Date }
import ./act { Act, Pour }
import ./allowances { Allowances }
import ./cellar { Cellar }
import ./vessel { Amount, Contents, Liters, Lot, VesselId }
import ./wine { WineId }

pub fn fermenting(wine: WineId, liters: Liters) -> Contents {
  :holds(Lot { wine, stage: :fermenting, liters })
}

pub fn settling(wine: WineId, liters: Liters) -> Contents {
  :holds(Lot { wine, stage: :settling, liters })
}

pub fn aging(wine: WineId, liters: Liters) -> Contents {
  :holds(Lot { wine, stage: :aging, liters })
}

pub fn clean(capacities: [Liters]) -> List<(Liters, Contents)> {
  capacities.map(capacity => (capacity, Contents.clean))
}

pub fn to_age(from: VesselId, to: VesselId, liters: Liters) -> Act {
  :pour(Pour { from, to, liters, stage: :aging })
}

// The allowances of wines 0, 1 and so on.
pub fn allowing(liters: [Amount]) -> Allowances {
  var allowances = Allowances {}
  for wine, amount in liters { allowances.set(wine, amount) }
  allowances
}

const three_wines: List<Text> = ["Kisi", "Mtsvane", "Saperavi"]

// The vessels are V0, V1 and so on, and those of up to 50 L are jars.
pub fn cellar_of(vessels: [(Liters, Contents)], wines: [Text] = three_wines) -> Cellar {
  var cellar = Cellar()
  for name in wines { _ = cellar.add_wine(name, :amber) }
  for id, (capacity, contents) in vessels {
    cellar.add_vessel("V{id}", if capacity <= 50 { :jar } else { :qvevri }, capacity)
    if contents is :holds(lot) {
      cellar.harvest(lot.wine, id, lot.liters)
      while not cellar.vessels[id].is_at(lot.stage) { cellar.apply(:advance(id)) }
    } else if contents == :unwashed {
      cellar.harvest(0, id, 1)
      cellar.apply(:remove(id, 1, :loss))
    }
  }

  cellar
}

// Gives the first vessels these names in place of V0, V1 and so on.
pub fn with_names(take cellar: Cellar, names: [Text]) -> Cellar {
  for id, name in names {
    was = copy cellar.vessels[id]
    cellar.edit_vessel(id, name, was.kind, was.capacity)
  }

  cellar
}

// Wines 0 and 1 may be blended as White, which is wine 4, and wines 2 and 3 as Red, which is 5.
pub fn two_pairs(vessels: [(Liters, Contents)]) -> Cellar {
  var cellar = cellar_of(vessels, wines: ["Rkatsiteli", "Mtsvane", "Saperavi", "Tavkveri"])
  cellar.add_blend("White", :gold, 0, 1)
  cellar.add_blend("Red", :ruby, 2, 3)
  cellar
}

// Each pair fits a clean qvevri as a blend, and only the `unwashed` ones could keep it apart.
pub fn crowded_cellar(unwashed: [Liters]) -> Cellar {
  vessels: List<(Liters, Contents)> = [
    (1000, settling(0, 600)), (900, settling(1, 600)), (1150, :clean),
    (300, settling(2, 200)), (250, settling(3, 200)), (390, :clean),
  ]
  two_pairs(vessels + unwashed.map(capacity => (capacity, Contents.unwashed)))
}

pub fn day() -> Date { Date.parse("2026-11-20") else panic("that is a date") }
