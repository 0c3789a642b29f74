// A wine, the stages that it goes through, and the account of its liters.

// A wine's place in the cellar's list, from which none is ever removed.
pub type WineId = Size

pub table Stage | label: Str {
  fermenting    | "Fermenting"
  settling      | "Settling"
  aging         | "Aging"
  bottled       | "Bottled"
}

pub fn Stage.next(self) -> Stage? {
  match self {
    :fermenting => Stage.settling
    :settling => Stage.aging
    :aging => Stage.bottled
    :bottled => none
  }
}

pub table Color | label: Str | paint: Literal {
  straw         | "Straw"    | "#d6c85f"
  gold          | "Gold"     | "#f0b429"
  amber         | "Amber"    | "#e07f1f"
  rose          | "Rosé"     | "#e5798a"
  ruby          | "Ruby"     | "#c22b45"
  purple        | "Purple"   | "#8e2a66"
}

// What became of liters that are no longer in any vessel.
pub type Fate = sediment | loss | bottles

pub data Account { harvested: Int = 0, bottled: Int = 0, sediment: Int = 0, lost: Int = 0 }

// The liters that should still be in vessels.
pub fn Account.remaining(self) -> Int { @harvested - @bottled - @sediment - @lost }

pub data Wine { name: Text, color: Color, account: Account = Account {} }
