// A wine, the stages that it goes through, and the account of its liters.

// A wine's place in the cellar's list, from which none is ever removed.
pub type WineId = Size

pub table Stage | label: Str {
  fermenting    | "Fermenting"
  settling      | "Settling"
  aging         | "Aging"
  bottled       | "Bottled"
}

pub fn Stage.next(self) -> Stage? {
  match self {
    :fermenting => Stage.settling
    :settling => Stage.aging
    :aging => Stage.bottled
    :bottled => none
  }
}

pub table Color | label: Str | paint: Literal {
  straw         | "Straw"    | "#d6c85f"
  gold          | "Gold"     | "#f0b429"
  amber         | "Amber"    | "#e07f1f"
  rose          | "Rosé"     | "#e5798a"
  ruby          | "Ruby"     | "#c22b45"
  purple        | "Purple"   | "#8e2a66"
}

// What became of liters that are no longer in any vessel.
pub type Fate = sediment | loss | bottles

pub type Tally = Int where it >= 0

// Liters that are blended leave their wine's account, and enter the blend's.
pub data Account {
  harvested: Tally = 0,
  blended_in: Tally = 0,
  blended_out: Tally = 0,
  bottled: Tally = 0,
  sediment: Tally = 0,
  lost: Tally = 0,
}

// The two wines that a blend is made of, and whether the family permits it at present.
pub data Recipe { first: WineId, second: WineId, is_permitted: Bool }

// A blend is a wine of its own, which has a recipe.
pub data Wine { name: Text, color: Color, account: Account = Account {}, recipe: Recipe? = none }
