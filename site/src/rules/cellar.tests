import ./helpers { aging, cellar_of, fermenting, settling }
import ./vessel { Contents }

// Vessel 0 has 90 L of one wine and vessel 1 has 40 L of another. Vessels 2 and 3 are clean.
fn two_wines() -> Cellar {
  var cellar = Cellar()
  for capacity in [100, 60, 80, 10] { cellar.add_vessel("{capacity}", :qvevri, capacity) }
  cellar.harvest(cellar.add_wine("Kisi", :amber), 0, 90)
  cellar.harvest(cellar.add_wine("Saperavi", :purple), 1, 40)
  cellar
}

fn pouring(from: VesselId, to: VesselId, liters: Liters, stage: Stage = :fermenting) -> Act {
  :pour(Pour { from, to, liters, stage })
}

test "a wine's liters are followed from the harvest to the bottles" {
  cellar = two_wines().after([
    pouring(0, 2, 80, stage: :settling), :remove(0, 7, :sediment), :remove(0, 3, :loss),
    :advance(2), :remove(2, 30, :bottles),
  ])
  expect cellar.wines[0].account == Account { harvested: 90, bottled: 30, sediment: 7, lost: 3 }
  expect cellar.vessels[2].lot() == Lot { wine: 0, stage: :aging, liters: 50 }
}

test "a vessel takes wine up to its brim, and gives only what it has" {
  expect two_wines().after([pouring(0, 2, 80)]).vessels[2].room() == 0
  expect two_wines().after([pouring(0, 2, 80), pouring(0, 2, 1)]) fails :overfills(2)
  expect two_wines().after([pouring(1, 2, 41)]) fails :too_little(1)
  expect two_wines().after([pouring(1, 1, 1)]) fails :same_vessel
  expect two_wines().after([pouring(1, 4, 1)]) fails :unknown
}

test "an emptied vessel has to be washed, even for the same wine" {
  emptied = two_wines().after([pouring(1, 2, 40)])
  expect emptied.after([pouring(2, 1, 40)]) fails :unwashed(1)
  expect emptied.after([:wash(1), pouring(2, 1, 40)]).vessels[1].liters() == 40
  expect emptied.after([:wash(2)]) fails :needs_no_wash(2)
}

test "wine takes its stages in order" {
  expect two_wines().after([pouring(0, 2, 80, stage: :aging)]) fails :wrong_stage
  expect two_wines().after([:advance(0), pouring(0, 2, 80)]) fails :wrong_stage
  expect two_wines().after([:advance(0), :remove(0, 5, :bottles)]) fails :wrong_stage
  expect two_wines().after([:advance(0), :advance(0), :advance(0)]) fails :wrong_stage
  expect two_wines().after([pouring(0, 2, 5), pouring(0, 2, 5, stage: :settling)]) fails :occupied(
    2
  )
}

test "different wines are kept apart" {
  expect two_wines().after([pouring(0, 1, 5)]) fails :not_permitted(1)
}

test "a permitted blend takes over the liters of both wines" {
  var cellar = two_wines()
  cellar.add_blend("Rosé", :rose, 1, 0)
  cellar = cellar.after([pouring(0, 1, 5), pouring(0, 1, 2)])
  expect cellar.vessels[1].lot() == Lot { wine: 2, stage: :fermenting, liters: 47 }
  expect cellar.wines.map(wine => wine.account.blended_out) == [7, 40, 0]
  expect cellar.wines[2].account == Account { blended_in: 47 }

  cellar.set_permitted(2, false)
  expect cellar.after([pouring(0, 1, 1)]) fails :not_permitted(1)
}

test "two permissions don't add up to a third" {
  var cellar = two_wines()
  mtsvane = cellar.add_wine("Mtsvane", :straw)
  cellar.add_blend("Rosé", :rose, 0, 1)
  cellar.add_blend("White", :gold, 0, mtsvane)
  expect cellar.mix(1, 0) == 3 and cellar.mix(0, mtsvane) == 4
  expect cellar.mix(1, mtsvane) is none and cellar.mix(3, mtsvane) is none
  expect cellar.mix(3, 4) is none
}

test "a pair of wines has one blend at most" {
  var cellar = two_wines()
  cellar.add_blend("Rosé", :rose, 0, 1)
  expect cellar.add_blend("Again", :rose, 1, 0) fails :blend_exists
  expect cellar.add_blend("Alone", :rose, 1, 1) fails :same_wine
}

test "a retired vessel takes no wine, even after an edit or a wash" {
  var cellar = two_wines().after([pouring(1, 2, 40)])
  expect cellar.retire(2) fails :occupied(2)
  cellar.retire(1)
  cellar.edit_vessel(1, "Mended", :jar, 50)
  expect cellar.after([:wash(1)]) fails :needs_no_wash(1)
  expect cellar.after([pouring(2, 1, 5)]) fails :unknown
  expect cellar.harvest(0, 1, 5) fails :occupied(1)
}

test "a vessel is offered for a wine just if a liter could be poured in, after any wash" {
  var cellar = cellar_of([
    (90, aging(0, 50)), (90, :clean), (90, :unwashed), (90, :clean), (90, aging(0, 90)),
    (90, settling(0, 50)), (90, aging(1, 50)), (90, aging(2, 50)),
  ])
  cellar.retire(3)
  cellar.add_blend("Both", :gold, 0, 1)
  expect cellar.homes_for(0, :aging) == [0, 1, 2, 6]
}

// Vessel 0 has lost 20 L of settling Kisi, and vessel 1 is as given.
fn after_a_loss(other: Contents) -> Cellar {
  cellar_of([(100, settling(0, 90)), (60, other)]).after([:remove(0, 20, :loss)])
}

fn lost_kisi(liters: Liters) -> Lot { Lot { wine: 0, stage: :settling, liters } }

test "lost wine goes back up to the brim, and no more of it than the ledger has as lost" {
  var cellar = after_a_loss(settling(0, 45))
  expect cellar.give_back(lost_kisi(21), 0) fails :never_lost
  expect cellar.give_back(lost_kisi(16), 1) fails :overfills(1)
  cellar.give_back(lost_kisi(15), 1)
  expect cellar.vessels.map(vessel => vessel.contents) == [settling(0, 70), settling(0, 60)]
  expect cellar.wines[0].account == Account { harvested: 135, lost: 5 }
}

test "lost wine keeps its stage in a clean vessel, and otherwise joins the same or a later one" {
  (was, now) = each((Contents.clean, settling(0, 5)), (aging(0, 40), aging(0, 45)))
  var cellar = after_a_loss(was)
  cellar.give_back(lost_kisi(5), 1)
  expect cellar.vessels[1].contents == now

  cellar = after_a_loss(fermenting(0, 40))
  expect cellar.give_back(lost_kisi(5), 1) fails :at_earlier_stage(1)
}

test "lost wine doesn't go back into an unwashed or a retired vessel" {
  var cellar = after_a_loss(:unwashed)
  expect cellar.give_back(lost_kisi(5), 1) fails :unwashed(1)
  cellar.retire(1)
  expect cellar.give_back(lost_kisi(5), 1) fails :retired(1)
  expect cellar.give_back(lost_kisi(5), 2) fails :unknown
}

test "lost wine joins another only as a permitted blend, and comes off its own losses" {
  var cellar = after_a_loss(settling(1, 40))
  expect cellar.give_back(lost_kisi(5), 1) fails :not_permitted(1)
  cellar.add_blend("Both", :gold, 0, 1)
  cellar.give_back(lost_kisi(5), 1)
  cellar.give_back(lost_kisi(2), 1)
  expect cellar.vessels[1].contents == settling(3, 47)
  expect cellar.wines[0].account == Account { harvested: 90, blended_out: 7, lost: 13 }
  expect cellar.wines[3].account == Account { blended_in: 47 }

  cellar.set_permitted(3, false)
  expect cellar.give_back(lost_kisi(1), 1) fails :not_permitted(1)
}
