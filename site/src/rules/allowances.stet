// The liters of each wine that a sequence may still bottle.
import ./cellar { Cellar }
import ./vessel { Amount, Liters }
import ./wine { WineId }

// A wine with 0 L has no entry, so allowances that mean the same are equal.
pub data Allowances { liters: Map<WineId, Liters> = Map() }

pub fn Allowances.for_wine(self, wine: WineId) -> Amount { @liters.get(wine) else 0 }

pub fn Allowances.total(self) -> Int { @liters.values().sum(liters => Int(liters)) }

pub fn Allowances.set(edit self, wine: WineId, liters: Amount) {
  claim every id: WineId {
    @for_wine(id) == if id == wine { liters } else { (old self).for_wine(id) }
  }

  if liters == 0 { _ = @liters.swap_remove(wine) } else { @liters[wine] = liters }
}

pub fn Allowances.raise_to(edit self, least: Allowances) {
  claim every id: WineId {
    @for_wine(id) == max((old self).for_wine(id), least.for_wine(id))
  }

  for wine, liters in least.liters {
    if liters > @for_wine(wine) { @set(wine, liters) }
  }
}

// The least that would cover what was bottled between the two cellars.
pub fn Allowances.used(before: Cellar, after: Cellar) -> Allowances {
  var used = Allowances {}
  for id in 0..after.wines.size { used.set(id, bottled_between(before, after, id)) }
  used
}

// Whether no wine has had more than its own allowance bottled between the two cellars.
pub fn Allowances.cover(self, before: Cellar, after: Cellar) -> Bool {
  claim result == keeps_to(self, before, after)

  for id in 0..after.wines.size {
    if bottled_between(before, after, id) > @for_wine(id) { return false }
  }

  true
}

pub spec fn keeps_to(allowances: Allowances, before: Cellar, after: Cellar) -> Bool {
  every id, wine in after.wines {
    was = before.wines.get(id)?.account.bottled else 0
    wine.account.bottled <= was + (allowances.liters.get(id) else 0)
  }
}

// Takes off what was bottled between the two cellars, and stops at 0.
pub fn Allowances.spend(edit self, before: Cellar, after: Cellar) {
  claim has_spent(old self, self, before, after)

  for id in 0..after.wines.size {
    bottled = bottled_between(before, after, id)
    if bottled > 0 { @set(id, max(@for_wine(id) - bottled, 0)) }
  }
}

pub spec fn has_spent(was: Allowances, now: Allowances, before: Cellar, after: Cellar) -> Bool {
  every id: WineId {
    bottled =
      (after.wines.get(id)?.account.bottled else 0) - (before.wines.get(id)?.account.bottled else 0)
    now.for_wine(id) == max(was.for_wine(id) - max(bottled, 0), 0)
  }
}

fn bottled_between(before: Cellar, after: Cellar, wine: WineId) -> Int {
  Int(after.wines[wine].account.bottled) - before.wines[wine].account.bottled
}
