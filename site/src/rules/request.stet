// What the family asks of the planner, and the goal that this comes to in the cellar as it is.
// Every rule about the sediment that's expected is here.
import ./allowances { Allowances }
import ./cards { cards_at }
import ./cellar { Cellar }
import ./vessel { Lot, VesselId }
import ./wine { WineId }

// The sediment expected under a lot. It holds only while the vessel has just that lot in it.
pub data Estimate { vessel: VesselId, lot: Lot, liters: Int } where 0 <= liters <= lot.liters

pub data Request {
  left_out: List<WineId> = [],
  estimates: List<Estimate> = [],
  allowances: Allowances = Allowances {},
}

pub fn Request.include(edit self, wine: WineId, is_included: Bool) {
  @left_out.retain(other => other != wine)
  if not is_included { @left_out.push(wine) }
}

// The liters of the estimate that holds for a vessel with this lot in it, if there is one.
fn Request.estimate_for(self, id: VesselId, lot: Lot?) -> Int? {
  claim result == @expects(id, lot)

  @estimates.filter(it => it.vessel == id).filter(it => lot == it.lot).last()?.liters
}

pub fn Request.estimate(edit self, estimate: Estimate) {
  claim every id: VesselId {
    @estimates_for(id)
      == if id == estimate.vessel { [estimate] } else { (old self).estimates_for(id) }
  }

  @drop_estimates(estimate.vessel)
  @estimates.push(estimate)
}

// A loss or its correction has changed the lot in a vessel, and left its sediment where it was.
pub fn Request.carry_over(edit self, vessel: VesselId, before: Lot?, after: Lot?) {
  claim self == Request { ..old self, estimates: @estimates }
  claim every id: VesselId {
    id == vessel or @estimates_for(id) == (old self).estimates_for(id)
  }

  claim if (old self).expects(vessel, before) is some(liters) and after is some(lot) {
    @expects(vessel, after) == min(liters, lot.liters)
  } else {
    @expects(vessel, after) is none
  }

  if @estimate_for(vessel, before) is some(liters) and after is some(lot) {
    @estimate(Estimate { vessel, lot, liters: min(liters, lot.liters) })
  } else {
    // One that had lapsed would hold again if the vessel came back to the liters that it was for.
    @drop_estimates(vessel)
  }
}

fn Request.drop_estimates(edit self, vessel: VesselId) {
  claim every id: VesselId {
    @estimates_for(id) == if id == vessel { [] } else { (old self).estimates_for(id) }
  }

  prove every id: VesselId { drops_just(@estimates, vessel, id) } by {
    dropping(@estimates, vessel, id)
  }

  @estimates.retain(other => other.vessel != vessel)
}

// The settling wines to bring to aging, the sediment that the family expects in each vessel, and
// what they allow to be bottled.
pub data Goal {
  wines: List<WineId>,
  sediment: Map<VesselId, Int> = Map(),
  allowances: Allowances = Allowances {},
}

pub fn goal_for(cellar: Cellar, request: Request) -> Goal {
  settling = cards_at(cellar, :settling, []).map(card => card.id.wine)
  wines = settling.filter(wine => not request.left_out.has(wine))
  var sediment = Map<VesselId, Int>()
  for id, vessel in cellar.vessels {
    if request.estimate_for(id, vessel.lot()) is some(liters) { sediment[id] = liters }
  }

  Goal { wines, sediment, allowances: request.allowances }
}

// Until the family says otherwise, a twentieth of a settling wine is taken to be sediment.
pub fn Goal.sediment_in(self, cellar: Cellar, id: VesselId) -> Int {
  claim if @sediment.get(id) is some(estimate) {
    result == estimate
  } else {
    result * 100 <= cellar.vessels[id].liters() * 5 < (result + 1) * 100
  }

  @sediment.get(id) else (cellar.vessels[id].liters() / 20)
}

// The panel lists the wines that are ticked or have a low vessel, and a search bottles no others.
pub fn Goal.lists(self, cellar: Cellar, wine: WineId) -> Bool {
  @wines.has(wine) or cellar.vessels.any(it => it.liters_of(wine) > 0 and it.is_low(cellar.level))
}

pub fn Goal.listed_wines(self, cellar: Cellar) -> List<WineId> {
  cellar.wine_ids().filter(wine => @lists(cellar, wine))
}

pub fn Goal.usable_allowances(self, cellar: Cellar) -> Allowances {
  claim every id in 0..cellar.wines.size {
    is_low = any vessel in cellar.vessels {
      vessel.is_low(cellar.level) and vessel.liters_of(id) > 0
    }

    result.for_wine(id) == if @wines.has(id) or is_low { @allowances.for_wine(id) } else { 0 }
  }

  var usable = Allowances {}
  for wine in 0..cellar.wines.size {
    invariant every id in 0..wine {
      usable.for_wine(id) == if @lists(cellar, id) { @allowances.for_wine(id) } else { 0 }
    }

    usable.set(wine, if @lists(cellar, wine) { @allowances.for_wine(wine) } else { 0 })
  }

  usable
}

pub spec fn Request.estimates_for(self, id: VesselId) -> [Estimate] {
  @estimates.filter(estimate => estimate.vessel == id)
}

// The claims have their own copy of `estimate_for`, so that one slip can't change both.
pub spec fn Request.expects(self, id: VesselId, lot: Lot?) -> Int? {
  @estimates_for(id).filter(estimate => lot == estimate.lot).last()?.liters
}

spec fn drops_just(estimates: [Estimate], dropped: VesselId, id: VesselId) -> Bool {
  estimates.filter(it => it.vessel != dropped).filter(it => it.vessel == id)
    == if id == dropped { [] } else { estimates.filter(it => it.vessel == id) }
}

// Dropping one vessel's estimates leaves any other's as they were.
proof fn dropping(estimates: [Estimate], dropped: VesselId, id: VesselId) {
  claim drops_just(estimates, dropped, id)

  if estimates.size > 0 { dropping(estimates[..estimates.size - 1], dropped, id) }
}
