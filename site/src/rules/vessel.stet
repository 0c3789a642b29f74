// A qvevri or a spare jar, and what's in it.
import ./wine { Stage, WineId }

// A vessel's place in the cellar's list. A retired one keeps its place.
pub type VesselId = Size

// The largest qvevri ever made hold about half of this.
pub type Liters = Int where 1 <= it <= 20_000, "Enter whole liters, from 1 to 20,000."

pub const most_liters: Liters = 20_000

// Liters that may be none at all.
pub type Amount = Int where 0 <= it <= 20_000, "Enter whole liters, from 0 to 20,000."

// How full aging wine has to keep its vessel, in percent.
pub type FillLevel = Int where 80 <= it <= 100

pub type Kind = qvevri | jar

pub data Lot { wine: WineId, stage: Stage, liters: Liters }

pub type Contents = clean | unwashed | retired | holds(Lot)

// What a vessel is left with when some of its wine is drawn off.
pub fn Lot.without(self, liters: Liters) -> Contents {
  require liters <= @liters

  if liters == @liters { :unwashed } else { :holds(Lot { ..self, liters: @liters - liters }) }
}

pub data Vessel { name: Text, kind: Kind, capacity: Liters, contents: Contents = :clean }

pub fn Vessel.lot(self) -> Lot? {
  if @contents is :holds(lot) { lot } else { none }
}

pub fn Vessel.liters(self) -> Int {
  if @contents is :holds(lot) { lot.liters } else { 0 }
}

pub fn Vessel.liters_of(self, wine: Int) -> Int {
  if @contents is :holds(lot) and lot.wine == wine { lot.liters } else { 0 }
}

pub fn Vessel.room(self) -> Int { @capacity - @liters() }

// Whether it could take any wine, after a wash if need be.
pub fn Vessel.is_free(self) -> Bool { @contents is :clean | :unwashed }

pub fn Vessel.is_at(self, stage: Stage) -> Bool { @contents is :holds(lot) and lot.stage == stage }

// This rounds down, so a vessel that's short of a level never reads as if it met it.
pub fn Vessel.percent(self) -> Int { @liters() * 100 / @capacity }

// The fewest whole liters that fill it to `level`.
pub fn Vessel.least(self, level: FillLevel) -> Int {
  claim result * 100 >= @capacity * level > (result - 1) * 100

  (@capacity * level + 99) / 100
}

pub fn Vessel.shortfall(self, level: FillLevel) -> Int { max(@least(level) - @liters(), 0) }

// Whether it has aging wine with too much air above it.
pub fn Vessel.is_low(self, level: FillLevel) -> Bool {
  claim result
    == (@contents is :holds(lot) and lot.stage == :aging and lot.liters * 100 < @capacity * level)

  @is_at(:aging) and @liters() < @least(level)
}

test "only aging wine can be low, and a part of a liter counts against it" {
  jar = Vessel { name: "Jar", kind: :jar, capacity: 30 }
  expect jar.least(95) == 29 and not jar.is_low(95)

  aging = Vessel { ..jar, contents: :holds(Lot { wine: 0, stage: :aging, liters: 28 }) }
  expect aging.percent() == 93 and aging.is_low(94) and not aging.is_low(93)

  settling = Vessel { ..jar, contents: :holds(Lot { wine: 0, stage: :settling, liters: 1 }) }
  expect not settling.is_low(95)
}
