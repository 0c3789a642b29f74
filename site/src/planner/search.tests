import random
import ../rules/book
import ../rules/helpers as setup { aging, cellar_of, crowded_cellar, settling, to_age, two_pairs }
import ../rules/vessel { Liters }
import ./drawn
import ./helpers { book_after, books_along, final_liters, plan_for, three_wines }
import ./route { goal_for }

const both_pairs = Goal { wines: [0, 1, 2, 3] }

test "a cellar that's in order needs no steps" {
  expect plan_for(cellar_of([])).steps.is_empty()
  expect plan_for(cellar_of([(100, aging(0, 95)), (96, :clean)])).steps.is_empty()
}

test "one wine moves out so that another can move in" {
  plan = plan_for(cellar_of([(900, settling(2, 780)), (750, settling(1, 500)), (480, :unwashed)]))
  expect plan.steps.map(step => step.acts) == [
    [:wash(2)],
    [to_age(1, 2, 475), :remove(1, 25, :sediment)],
    [:wash(1)],
    [to_age(0, 1, 741), :remove(0, 39, :sediment)],
  ]
}

test "a wine that fits only its own qvevri waits elsewhere while that's washed" {
  plan = plan_for(cellar_of([(300, settling(0, 300)), (900, :clean)]))
  expect plan.steps.size == 3 and final_liters(plan) == [285, 0]
}

test "aging wine gives up its qvevri when another wine needs it" {
  cellar = cellar_of([(400, settling(0, 315)), (300, aging(1, 286)), (290, :clean)])
  expect final_liters(plan_for(cellar)) == [0, 300, 286]
}

test "two vessels of one wine fill a qvevri together" {
  cellar = cellar_of([(400, settling(0, 300)), (350, settling(0, 300)), (600, :clean)])
  expect final_liters(plan_for(cellar)) == [0, 0, 570]
}

test "a remainder goes into as many jars as it takes" {
  jars: List<Liters> = [3, 3, 5, 15, 20, 20, 30, 40, 40, 50, 50, 50]
  qvevri: List<(Liters, Contents)> = [(2000, settling(0, 1350)), (980, :clean)]
  plan = plan_for(cellar_of(qvevri + jars.map(capacity => (capacity, Contents.clean))))
  expect plan.steps.size == 1 and final_liters(plan).sum() == 1283
}

test "a clean qvevri is chosen over one that needs a wash" {
  cellar = cellar_of([(400, settling(0, 300)), (290, :unwashed), (295, :clean)])
  expect final_liters(plan_for(cellar)) == [0, 0, 285]
}

test "the family's estimate of the sediment is used, and a wine that's left out stays put" {
  cellar =
    cellar_of([(400, settling(0, 300)), (290, :clean), (250, :clean), (350, settling(1, 300))])
  goal = Goal { wines: [0], sediment: Map.of([0], id => (id, 55)) }
  expect final_liters(plan_for(cellar, goal)) == [0, 0, 245, 300]
}

test "wines are blended only with permission, and only if they have to be" {
  var cellar = cellar_of([(400, settling(0, 300)), (350, settling(1, 300)), (600, :clean)])
  expect search(cellar, three_wines) == :stuck([0, 1])

  cellar.add_blend("Both", :gold, 0, 1)
  expect plan_for(cellar).states[1].vessels[2].contents == aging(3, 570)

  for capacity in [290, 295] { cellar.add_vessel("New", :qvevri, capacity) }
  expect final_liters(plan_for(cellar)) == [0, 0, 0, 285, 285]
}

// What each vessel that has wine ends with, in the vessels' order.
fn final_lots(plan: Plan) -> List<Text> {
  end = plan.states[plan.steps.size]
  end
    .vessels_where(it => it.liters() > 0)
    .map(id => "{end.vessels[id].liters()} {end.wine_name_in(id)}")
}

test "one pair having to be blended is no reason to blend another" {
  plan = plan_for(crowded_cellar([195, 198]), both_pairs)
  expect final_lots(plan).sorted()
    == ["190 Saperavi", "190 Tavkveri", "285 Rkatsiteli", "855 White"]
  expect final_liters(plan) == [0, 855, 0, 285, 0, 0, 190, 190]
  expect plan.states[plan.steps.size].wines.sum(wine => wine.account.sediment) == 80
}

test "two blends are made if both are needed" {
  plan = plan_for(crowded_cellar([]), both_pairs)
  expect final_lots(plan) == ["855 White", "285 Rkatsiteli", "380 Red"]
  expect final_liters(plan) == [0, 855, 0, 285, 0, 380]
}

test "nothing is blended if more washes keep every wine apart" {
  expect final_lots(plan_for(crowded_cellar([195, 198, 580, 590]), both_pairs)).sorted()
    == ["190 Saperavi", "190 Tavkveri", "570 Mtsvane", "570 Rkatsiteli"]
}

test "where either of two blends would do, just one is made" {
  cellar = two_pairs([
    (300, settling(0, 200)), (310, settling(1, 200)), (320, settling(2, 200)),
    (330, settling(3, 200)), (385, :clean), (390, :clean), (195, :unwashed), (198, :unwashed),
  ])
  lots = final_lots(plan_for(cellar, both_pairs)).sorted()
  expect lots == ["190 Saperavi", "190 Tavkveri", "380 White"]
    or lots == ["190 Mtsvane", "190 Rkatsiteli", "380 Red"]
}

// Each wine comes to 190 L, and each pair could fill a clean qvevri as a blend. To stay apart, a
// pair needs two of the `small` unwashed ones.
fn paired_cellar(pairs: Int, small: Int) -> Cellar {
  var vessels = List<(Liters, Contents)>()
  for wine in 0..2 * pairs { vessels.push((300, settling(wine, 200))) }
  for _ in 0..pairs { vessels.push((390, :clean)) }
  for _ in 0..small { vessels.push((195, :unwashed)) }

  var cellar = cellar_of(vessels, wines: List.filled_by(2 * pairs, wine => "Wine {wine}"))
  for pair in 0..pairs { cellar.add_blend("Blend", :gold, 2 * pair, 2 * pair + 1) }
  cellar
}

test "blends are given up for as long as there's room to keep another pair apart" {
  set_time_limit(120s)
  (pairs, small, blends) = each((3, 1, 3), (3, 2, 2), (3, 3, 2), (3, 4, 1), (3, 6, 0), (4, 6, 1))
  goal = Goal { wines: List.filled_by(2 * pairs, wine => wine) }
  lots = final_lots(plan_for(paired_cellar(pairs, small), goal))
  expect lots.count(lot => lot == "380 Blend") == blends
  expect lots.count(lot => lot.starts_with("190 Wine")) == 2 * (pairs - blends)
}

test "topping up a blend with one of its wines is given up too, if it can be" {
  var cellar = two_pairs([
    (100, aging(0, 40)), (100, aging(1, 50)), (10, aging(0, 10)), (92, :unwashed),
    (300, settling(2, 200)), (250, settling(3, 200)), (390, :clean),
  ])
  cellar.apply(to_age(0, 1, 40))
  expect final_lots(plan_for(cellar, both_pairs))
    == ["95 Saperavi", "10 Rkatsiteli", "90 White", "285 Red"]
}

test "a search that fails names the vessel that it couldn't put right" {
  cellar = cellar_of([(400, settling(0, 300)), (290, :clean), (100, aging(1, 50))])
  expect search(cellar, three_wines) == :stuck([2])
}

test "a search that fails names the vessel that the wine is in today, not one that it tried" {
  cellar = cellar_of([(300, settling(0, 100)), (400, settling(1, 305)), (200, :clean)])
  expect search(cellar, three_wines) == :stuck([0])
}

// Tries every way to give the free vessels to the three wines, with no vessel used twice.
fn has_direct_answer(cellar: Cellar) -> Bool {
  free = cellar.vessels.filter(vessel => vessel.is_free())
  for choice in 0..4.pow(free.size) {
    fits = [0, 1, 2].all(wine => {
      own = cellar.vessels.filter(vessel => vessel.liters_of(wine) > 0)
      var homes = own.filter(vessel => vessel.is_at(:aging))
      for i, vessel in free {
        if choice / 4.pow(i) % 4 == wine { homes.push(vessel) }
      }

      racked = own.filter(it => it.is_at(:settling)).sum(it => it.liters() - it.liters() / 20)
      liters = racked + homes.sum(it => it.liters())
      homes.sum(it => it.least(cellar.level)) <= liters <= homes.sum(it => it.capacity)
    })

    if fits { return true }
  }

  false
}

test "the search solves whatever brute force does, and discards only the sediment" (seed: u32) {
  set_time_limit(120s)
  var rng = random.new(seed)
  cellar = drawn.sized_cellar(5, 2, edit rng)
  :found(plan) = search(cellar, three_wines) else {
    expect not has_direct_answer(cellar)
    return
  }

  sediment = cellar.vessels.filter(it => it.is_at(:settling)).sum(it => it.liters() / 20)
  expect final_liters(plan).sum() == cellar.vessels.sum(it => it.liters()) - sediment
  for id, vessel in cellar.vessels {
    if vessel.is_at(:fermenting) { expect plan.states.all(state => state.vessels[id] == vessel) }
  }
}

test "a cellar of 24 qvevri and 10 jars is solved" {
  set_time_limit(120s)
  var rng = random.new(1)
  expect search(drawn.sized_cellar(24, 10, edit rng), three_wines) is :found(_)
}

// Each wine comes to 190 L, and only blends 5 and 6 can both be made of whole wines.
fn has_room_singly_or_in_pairs(cellar: Cellar) -> Bool {
  sizes = cellar.vessels.filter(it => it.is_free()).map(it => it.capacity)
  pairs = if cellar.is_permitted(5) and cellar.is_permitted(6) { 2 } else { 1 }
  sizes.count(size => size <= 200) + 2 * min(pairs, sizes.count(size => 380 <= size <= 400)) >= 5
}

// The blends that are ever in a vessel. These cellars begin with none.
fn blends_poured(plan: Plan) -> List<Int> {
  [5, 6, 7, 8].filter(blend => {
    plan.states.any(state => state.vessels.any(vessel => vessel.liters_of(blend) > 0))
  })
}

fn permitting(take cellar: Cellar, blends: [Int]) -> Cellar {
  for blend in 5..=8 { cellar.set_permitted(blend, blends.has(blend)) }
  cellar
}

test "with any one of a sequence's blends withdrawn, the rest lead to no sequence" (seed: u32) {
  set_time_limit(120s)
  var rng = random.new(seed)
  cellar = drawn.blending_cellar(edit rng)
  goal = Goal { wines: [0, 1, 2, 3, 4] }
  :found(plan) = search(cellar, goal) else {
    expect not has_room_singly_or_in_pairs(cellar)
    return
  }

  made = blends_poured(plan)
  for blend in made {
    is_needed = search(permitting(cellar, made.filter(it => it != blend)), goal) is :stuck(_)
    expect is_needed
  }
}

test "in an untidy cellar, a sequence can be worked to its end and books its sediment" (seed: u32) {
  set_time_limit(120s)
  var rng = random.new(seed)
  cellar = drawn.untidy_cellar(edit rng)
  goal = drawn.untidy_goal(cellar, edit rng)
  :found(plan) = search(cellar, goal) else return

  book = book_after(plan, goal)
  var sediment = 0
  for id, vessel in cellar.vessels {
    if vessel.is_at(:settling) and goal.wines.any(wine => vessel.liters_of(wine) > 0) {
      sediment += goal.sediment.get(id) else (vessel.liters() * 5 / 100)
    }
  }

  expect book.cellar.wines.sum(wine => wine.account.sediment) == sediment
  expect book.cellar.vessels.sum(it => it.liters())
    == cellar.vessels.sum(it => it.liters()) - sediment
}

test "after any step, a new search expects just the sediment that's still to come" (seed: u32) {
  set_time_limit(120s)
  var rng = random.new(seed)
  cellar = drawn.cramped_cellar(edit rng)
  goal = drawn.untidy_goal(cellar, edit rng)
  :found(plan) = search(cellar, goal) else return

  for done, book in books_along(plan, goal) {
    to_come = plan.steps[done..].flat_map(it => it.acts).filter(act => act is :remove(_, _, _))
    afresh = Route(book.cellar, goal_for(book.cellar, book.request))
    expect afresh.waiting.sum(it => it.sediment) == to_come.sum(act => act.liters())
  }
}

fn wines_in(cellar: Cellar, vessels: [VesselId]) -> List<Text> {
  vessels.map(id => cellar.wine_name_in(id)).sorted()
}

test "a dead end names vessels that need work today, and hold the wines left over" (seed: u32) {
  set_time_limit(120s)
  var rng = random.new(seed)
  cellar = if seed % 4 == 0 {
    drawn.untidy_cellar(edit rng)
  } else {
    drawn.cramped_cellar(edit rng)
  }

  goal = drawn.untidy_goal(cellar, edit rng)
  :stuck(named) = search(cellar, goal) else return

  start = Route(cellar, goal)
  closest = closest_route(start, plain_beams)
  expect named.all(id => start.problems().has(id) and named.count(other => other == id) == 1)

  (today, left_over) = (wines_in(cellar, named), wines_in(closest.cellar, closest.problems()))
  expect today.all(wine => left_over.has(wine)) and left_over.all(wine => today.has(wine))
}

fn has_sequence(seed: u32) -> Bool {
  var rng = random.new(seed)
  cellar = match seed % 4 {
    _ if seed % 50 == 2 => drawn.full_size_cellar(edit rng)
    0 => drawn.untidy_cellar(edit rng)
    1 => drawn.cramped_cellar(edit rng)
    2 => drawn.sized_cellar(6, 3, edit rng)
    else => drawn.blending_cellar(edit rng)
  }

  search(cellar, Goal { wines: [0, 1, 2, 3, 4, 5] }) is :found(_)
}

// Each "y" is a seed that the planner solved before it let wines take turns.
test "of 200 drawn cellars, those that have always had a sequence still do" {
  set_time_limit(120s)
  (from, solved) = each(
    (0, "...y..yy....yy.y......y.y..yyyy.y.y...y.y..y..yy.."),
    (50, "y...yy.yy...yyy..yy...yy.yy.yyy..yy.....yy.y..y..y"),
    (100, "y.yyy.yy..y.y..yy.y....yy.yyy.....yy..y.y.yyy...y."),
    (150, "yy...y..yy...yy.y.y..y..y....y..yyy.y.y..yy..yy.yy"),
  )
  for at, mark in solved.bytes {
    if mark == 'y' { expect has_sequence(u32(from + at)) }
  }
}
