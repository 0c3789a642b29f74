// The rules of cellar work, stated apart from the code that keeps them, for claims to refer to.
// None of this is built, and it must never share a helper with the checks in cellar.stet.
import ./act { Act }
import ./cellar { Cellar }
import ./vessel { Lot, Vessel }
import ./wine { Account, Fate, Stage, Wine }

// Whether the act is sound work in a cellar with these vessels and wines.
pub spec fn is_sound(act: Act, vessels: [Vessel], wines: [Wine]) -> Bool {
  contents = vessels.get(act.vessel())?.contents else return false
  :holds(lot) = contents else return act is :wash(_) and contents == :unwashed
  match act {
    :pour(pour) => pour.from != pour.to
      and pour.liters <= lot.liters
      and (pour.stage == lot.stage or follows(pour.stage, lot.stage))
      and pour.stage != :bottled
      and vessels.get(pour.to) is some(target)
      and can_take(target, lot.wine, pour.stage, pour.liters, wines)
    :remove(_, liters, fate) => liters <= lot.liters and (fate != :bottles or lot.stage == :aging)
    :advance(_) => lot.stage is :fermenting | :settling
    :wash(_) => false
  }
}

// Whether wine that was booked as lost may go back into this vessel.
pub spec fn can_give_back(lost: Lot, id: Int, vessels: [Vessel], wines: [Wine]) -> Bool {
  vessel = vessels.get(id) else return false
  stage = if vessel.contents is :holds(met) { met.stage } else { lost.stage }
  lost.liters <= (wines.get(lost.wine)?.account.lost else 0)
    and stage != :bottled
    and (stage == lost.stage
      or follows(stage, lost.stage)
      or (lost.stage, stage) is (:fermenting, :aging))
    and can_take(vessel, lost.wine, stage, lost.liters, wines)
}

// Whether the lost wine is back in the vessel and off its account's losses, and that is all.
pub spec fn is_given_back(lost: Lot, id: Int, before: Cellar, after: Cellar) -> Bool {
  was = before.vessels[id]
  met = was.lot() else lost
  after.vessels[id] == Vessel { ..was, contents: after.vessels[id].contents }
    and after.vessels[id].contents is :holds(lot)
    and lot.liters == was.liters() + lost.liters
    and lot.stage == met.stage
    and (if met.wine == lost.wine {
      lot.wine == lost.wine
    } else {
      permits_as(before.wines, lot.wine, lost.wine, met.wine)
    })
    and (every other, vessel in before.vessels { other == id or after.vessels[other] == vessel })
    and (every wine, then in before.wines {
      now = after.wines[wine].account
      now.lost == then.account.lost - (if wine == lost.wine { lost.liters } else { 0 })
        and now.harvested == then.account.harvested
        and now.bottled == then.account.bottled
        and now.sediment == then.account.sediment
    })
}

spec fn can_take(vessel: Vessel, wine: Int, stage: Stage, liters: Int, wines: [Wine]) -> Bool {
  match vessel.contents {
    :clean => liters <= vessel.capacity
    :holds(met) => met.liters + liters <= vessel.capacity
      and met.stage == stage
      and (met.wine == wine or permits(wines, wine, met.wine))
    :unwashed | :retired => false
  }
}

pub spec fn follows(later: Stage, earlier: Stage) -> Bool {
  (earlier, later) is (:fermenting, :settling) | (:settling, :aging)
}

// One permitted recipe has to cover both wines, so two permissions never add up to a third.
pub spec fn permits(wines: [Wine], a: Int, b: Int) -> Bool {
  any blend in 0..wines.size { permits_as(wines, blend, a, b) }
}

pub spec fn permits_as(wines: [Wine], blend: Int, a: Int, b: Int) -> Bool {
  covers(wines, blend, a, b) and wines[blend].recipe is some(recipe) and recipe.is_permitted
}

// Whether each of the two wines is this blend, or one of the two that it's made of.
pub spec fn covers(wines: [Wine], blend: Int, a: Int, b: Int) -> Bool {
  wines.get(blend)?.recipe is some(recipe)
    and (a == recipe.first or a == recipe.second or a == blend)
    and (b == recipe.first or b == recipe.second or b == blend)
}

pub spec fn touches(act: Act, id: Int) -> Bool {
  match act {
    :pour(pour) => id == pour.from or id == pour.to
    :remove(vessel, _, _) | :advance(vessel) | :wash(vessel) => id == vessel
  }
}

// The liters that the act adds to a vessel, which are negative if it takes some out.
pub spec fn gain(act: Act, id: Int) -> Int {
  match act {
    :pour(pour) if id == pour.to => pour.liters
    :pour(pour) if id == pour.from => -pour.liters
    :remove(from, liters, _) if id == from => -liters
    else => 0
  }
}

// The liters that the act takes out of the cellar to this fate.
pub spec fn removed(act: Act, fate: Fate) -> Int {
  if act is :remove(_, liters, its_fate) and its_fate == fate { liters } else { 0 }
}

pub spec fn sediment_from(act: Act, id: Int) -> Int {
  if act is :remove(_, _, :sediment) { -gain(act, id) } else { 0 }
}

pub spec fn all_removed(acts: [Act], fate: Fate) -> Int { acts.sum(act => removed(act, fate)) }

// The liters that an account has under this fate.
pub spec fn booked(account: Account, fate: Fate) -> Int {
  match fate {
    :sediment => account.sediment
    :loss => account.lost
    :bottles => account.bottled
  }
}

// The liters that the whole cellar has booked under this fate.
pub spec fn total(wines: [Wine], fate: Fate) -> Int {
  wines.sum(wine => booked(wine.account, fate))
}
