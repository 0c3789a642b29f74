// The rules of cellar work, stated apart from the code that keeps them, for claims to refer to.
// None of this is built, and it must never share a helper with the checks in cellar.stet.
import ./act { Act }
import ./cellar { Cellar }
import ./vessel { Lot, Vessel }
import ./wine { Account, Fate, Stage, Wine }

// Whether the act is sound work in a cellar with these vessels and wines.
pub spec fn is_sound(act: Act, vessels: [Vessel], wines: [Wine]) -> Bool {
  contents = vessels.get(act.vessel())?.contents else return false
  :holds(lot) = contents else return act is :wash(_) and contents == :unwashed
  match act {
    :pour(pour) => pour.from != pour.to
      and pour.liters <= lot.liters
      and (pour.stage == lot.stage or follows(pour.stage, lot.stage))
      and pour.stage != :bottled
      and vessels.get(pour.to) is some(target)
      and can_take(target, lot.wine, pour.stage, pour.liters, wines)
    :remove(_, liters, fate) => liters <= lot.liters and (fate != :bottles or lot.stage == :aging)
    :advance(_) => lot.stage is :fermenting | :settling
    :wash(_) => false
  }
}

// The rules can't be met by stretching a vessel, or by rewriting a wine or its harvest.
pub spec fn changes_only_contents(before: Cellar, after: Cellar) -> Bool {
  after.vessels.size == before.vessels.size
    and after.wines.size == before.wines.size
    and (every id, was in before.vessels {
      after.vessels[id] == Vessel { ..was, contents: after.vessels[id].contents }
    })
    and (every id, was in before.wines {
      now = after.wines[id]
      now == Wine { ..was, account: now.account } and now.account.harvested == was.account.harvested
    })
}

// An unwashed vessel stays empty until it's washed.
pub spec fn waits_for_a_wash(act: Act, before: Cellar, after: Cellar) -> Bool {
  every id, was in before.vessels {
    if was.contents == :unwashed and act != :wash(id) { after.vessels[id].contents == :unwashed }
  }
}

// Just the act's liters move, no other vessel is touched, and a wash leaves its vessel clean.
pub spec fn moves_its_liters(act: Act, before: Cellar, after: Cellar) -> Bool {
  (every id, was in before.vessels { after.vessels[id].liters() == was.liters() + gain(act, id) })
    and (every id, was in before.vessels { touches(act, id) or after.vessels[id] == was })
    and (if act is :wash(id) { after.vessels[id].contents == :clean })
}

// A removal lands under its own fate, in the account of the wine that the vessel held.
pub spec fn books_its_removal(act: Act, before: Cellar, after: Cellar) -> Bool {
  (every id, was in before.wines {
    is_source = before.vessels[act.vessel()].contents is :holds(lot) and lot.wine == id
    every fate: Fate {
      booked(after.wines[id].account, fate)
        == booked(was.account, fate) + if is_source { removed(act, fate) } else { 0 }
    }
  })
    and (every fate: Fate {
      total(after.wines, fate) == total(before.wines, fate) + removed(act, fate)
    })
}

// Wine goes on by one stage where it's told to, and otherwise keeps the stage that it had.
pub spec fn keeps_stages_in_order(act: Act, before: Cellar, after: Cellar) -> Bool {
  every id, vessel in before.vessels {
    if vessel.contents is :holds(was) and after.vessels[id].contents is :holds(now) {
      if act == :advance(id) { follows(now.stage, was.stage) } else { now.stage == was.stage }
    }
  }
}

// Poured wine arrives at the pour's stage, as itself or as the permitted blend of it and the wine
// that it meets.
pub spec fn arrives_as_poured(act: Act, before: Cellar, after: Cellar) -> Bool {
  if act is :pour(pour) and before.vessels[pour.from].contents is :holds(poured) {
    met = before.vessels[pour.to].lot()?.wine else poured.wine
    after.vessels[pour.to].contents is :holds(lot)
      and lot.stage == pour.stage
      and if met == poured.wine {
        lot.wine == met
      } else {
        permits_as(before.wines, lot.wine, poured.wine, met)
      }
  }
}

// Whatever the act, a vessel's wine never turns into anything but a permitted blend of it.
pub spec fn blends_as_permitted(act: Act, before: Cellar, after: Cellar) -> Bool {
  every id, vessel in before.vessels {
    if vessel.contents is :holds(was) and after.vessels[id].contents is :holds(now) {
      now.wine == was.wine
        or (act is :pour(pour)
          and pour.to == id
          and permits_as(before.wines, now.wine, was.wine, was.wine))
    }
  }
}

// A wine's account shows an inflow just when different wines meet and become it.
pub spec fn books_its_blend(act: Act, before: Cellar, after: Cellar) -> Bool {
  every id, was in before.wines {
    is_made = act is :pour(pour)
      and before.vessels[pour.from].contents is :holds(a)
      and before.vessels[pour.to].contents is :holds(b)
      and a.wine != b.wine
      and after.vessels[pour.to].liters_of(id) > 0
    if is_made {
      after.wines[id].account.blended_in > was.account.blended_in
    } else {
      after.wines[id].account.blended_in == was.account.blended_in
    }
  }
}

// Each vessel gains and loses just what the acts say, and their removals are all booked. One that
// they don't touch is unchanged, and so is an unwashed one that they don't wash.
pub spec fn comes_of(acts: [Act], before: Cellar, after: Cellar) -> Bool {
  after.vessels.size == before.vessels.size
    and (every id, was in before.vessels {
      after.vessels[id].liters() == was.liters() + acts.sum(act => gain(act, id))
        and (after.vessels[id] == was or (any act in acts { touches(act, id) }))
    })
    and (every id, was in before.vessels {
      if was.contents == :unwashed and not acts.has(:wash(id)) { after.vessels[id] == was }
    })
    and (every fate: Fate {
      total(after.wines, fate) == total(before.wines, fate) + all_removed(acts, fate)
    })
}

// Whether wine that was booked as lost may go back into this vessel.
pub spec fn can_give_back(lost: Lot, id: Int, vessels: [Vessel], wines: [Wine]) -> Bool {
  vessel = vessels.get(id) else return false
  stage = if vessel.contents is :holds(met) { met.stage } else { lost.stage }
  lost.liters <= (wines.get(lost.wine)?.account.lost else 0)
    and stage != :bottled
    and (stage == lost.stage
      or follows(stage, lost.stage)
      or (lost.stage, stage) is (:fermenting, :aging))
    and can_take(vessel, lost.wine, stage, lost.liters, wines)
}

// Whether the lost wine is back in the vessel and off its account's losses, and that is all.
pub spec fn is_given_back(lost: Lot, id: Int, before: Cellar, after: Cellar) -> Bool {
  was = before.vessels[id]
  met = was.lot() else lost
  after.vessels[id] == Vessel { ..was, contents: after.vessels[id].contents }
    and after.vessels[id].contents is :holds(lot)
    and lot.liters == was.liters() + lost.liters
    and lot.stage == met.stage
    and (if met.wine == lost.wine {
      lot.wine == lost.wine
    } else {
      permits_as(before.wines, lot.wine, lost.wine, met.wine)
    })
    and (every other, vessel in before.vessels { other == id or after.vessels[other] == vessel })
    and (every wine, then in before.wines {
      now = after.wines[wine].account
      now.lost == then.account.lost - (if wine == lost.wine { lost.liters } else { 0 })
        and now.harvested == then.account.harvested
        and now.bottled == then.account.bottled
        and now.sediment == then.account.sediment
    })
}

spec fn can_take(vessel: Vessel, wine: Int, stage: Stage, liters: Int, wines: [Wine]) -> Bool {
  match vessel.contents {
    :clean => liters <= vessel.capacity
    :holds(met) => met.liters + liters <= vessel.capacity
      and met.stage == stage
      and (met.wine == wine or permits(wines, wine, met.wine))
    :unwashed | :retired => false
  }
}

pub spec fn follows(later: Stage, earlier: Stage) -> Bool {
  (earlier, later) is (:fermenting, :settling) | (:settling, :aging)
}

// One permitted recipe has to cover both wines, so two permissions never add up to a third.
pub spec fn permits(wines: [Wine], a: Int, b: Int) -> Bool {
  any blend in 0..wines.size { permits_as(wines, blend, a, b) }
}

pub spec fn permits_as(wines: [Wine], blend: Int, a: Int, b: Int) -> Bool {
  covers(wines, blend, a, b) and wines[blend].recipe is some(recipe) and recipe.is_permitted
}

// Whether each of the two wines is this blend, or one of the two that it's made of.
pub spec fn covers(wines: [Wine], blend: Int, a: Int, b: Int) -> Bool {
  wines.get(blend)?.recipe is some(recipe)
    and (a == recipe.first or a == recipe.second or a == blend)
    and (b == recipe.first or b == recipe.second or b == blend)
}

pub spec fn touches(act: Act, id: Int) -> Bool {
  match act {
    :pour(pour) => id == pour.from or id == pour.to
    :remove(vessel, _, _) | :advance(vessel) | :wash(vessel) => id == vessel
  }
}

// The liters that the act adds to a vessel, which are negative if it takes some out.
pub spec fn gain(act: Act, id: Int) -> Int {
  match act {
    :pour(pour) if id == pour.to => pour.liters
    :pour(pour) if id == pour.from => -pour.liters
    :remove(from, liters, _) if id == from => -liters
    else => 0
  }
}

// The liters that the act takes out of the cellar to this fate.
pub spec fn removed(act: Act, fate: Fate) -> Int {
  if act is :remove(_, liters, its_fate) and its_fate == fate { liters } else { 0 }
}

pub spec fn sediment_from(act: Act, id: Int) -> Int {
  if act is :remove(_, _, :sediment) { -gain(act, id) } else { 0 }
}

pub spec fn all_removed(acts: [Act], fate: Fate) -> Int { acts.sum(act => removed(act, fate)) }

// The liters that an account has under this fate.
pub spec fn booked(account: Account, fate: Fate) -> Int {
  match fate {
    :sediment => account.sediment
    :loss => account.lost
    :bottles => account.bottled
  }
}

// The liters that the whole cellar has booked under this fate.
pub spec fn total(wines: [Wine], fate: Fate) -> Int {
  wines.sum(wine => booked(wine.account, fate))
}

pub spec fn differ_only_at<T: Equal>(at: Int, before: [T], after: [T]) -> Bool {
  after.size == before.size and (every i, was in before { i == at or after[i] == was })
}
