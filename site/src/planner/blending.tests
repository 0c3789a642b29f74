// Which blends a sequence makes, and then how many liters it turns into them.
import random
import ../rules/allowances { Allowances }
import ../rules/book
import ../rules/cellar { Cellar }
import ../rules/helpers as setup {
  aging, allowing, cellar_of, clean, crowded_cellar, settling, to_age, two_pairs,
}
import ../rules/plan { Plan }
import ../rules/request { Goal }
import ../rules/vessel { Amount, Contents, Liters }
import ./drawn
import ./helpers { all_wines, book_after, final_liters, plan_for }
import ./search { search }

const both_pairs = Goal { wines: [0, 1, 2, 3] }

test "wines are blended only with permission, and only if they have to be" {
  var cellar = cellar_of([(400, settling(0, 300)), (350, settling(1, 300)), (600, :clean)])
  expect search(cellar, all_wines) == :stuck([0, 1])

  cellar.add_blend("Both", :gold, 0, 1)
  expect plan_for(cellar).states[1].vessels[2].contents == aging(3, 570)

  for capacity in [290, 295] { cellar.add_vessel("New", :qvevri, capacity) }
  expect final_liters(plan_for(cellar)) == [0, 0, 0, 285, 285]
}

// What each vessel that has wine ends with, in the vessels' order.
fn final_lots(plan: Plan) -> List<Text> {
  end = plan.end()
  end
    .vessels_where(it => it.liters() > 0)
    .map(id => "{end.vessels[id].liters()} {end.wine_name_in(id)}")
}

test "one pair having to be blended is no reason to blend another" {
  plan = plan_for(crowded_cellar([195, 198]), both_pairs)
  expect final_lots(plan).sorted()
    == ["190 Saperavi", "190 Tavkveri", "285 Rkatsiteli", "855 White"]
  expect final_liters(plan) == [0, 855, 0, 285, 0, 0, 190, 190]
  expect plan.end().wines.sum(wine => wine.account.sediment) == 80
}

test "two blends are made if both are needed" {
  plan = plan_for(crowded_cellar([]), both_pairs)
  expect final_lots(plan) == ["855 White", "285 Rkatsiteli", "380 Red"]
  expect final_liters(plan) == [0, 855, 0, 285, 0, 380]
}

test "nothing is blended if more washes keep every wine apart" {
  expect final_lots(plan_for(crowded_cellar([195, 198, 580, 590]), both_pairs)).sorted()
    == ["190 Saperavi", "190 Tavkveri", "570 Mtsvane", "570 Rkatsiteli"]
}

test "where either of two blends would do, just one is made" {
  cellar = two_pairs([
    (300, settling(0, 200)), (310, settling(1, 200)), (320, settling(2, 200)),
    (330, settling(3, 200)), (385, :clean), (390, :clean), (195, :unwashed), (198, :unwashed),
  ])
  lots = final_lots(plan_for(cellar, both_pairs)).sorted()
  expect lots == ["190 Saperavi", "190 Tavkveri", "380 White"]
    or lots == ["190 Mtsvane", "190 Rkatsiteli", "380 Red"]
}

// Each wine comes to 190 L, and each pair could fill a clean qvevri as a blend. To stay apart, a
// pair needs two of the `small` unwashed ones.
fn paired_cellar(pairs: Int, small: Int) -> Cellar {
  var vessels = List<(Liters, Contents)>()
  for wine in 0..2 * pairs { vessels.push((300, settling(wine, 200))) }
  for _ in 0..pairs { vessels.push((390, :clean)) }
  for _ in 0..small { vessels.push((195, :unwashed)) }

  var cellar = cellar_of(vessels, wines: List.filled_by(2 * pairs, wine => "Wine {wine}"))
  for pair in 0..pairs { cellar.add_blend("Blend", :gold, 2 * pair, 2 * pair + 1) }
  cellar
}

test "blends are given up for as long as there's room to keep another pair apart" {
  set_time_limit(120s)
  (pairs, small, blends) = each((3, 1, 3), (3, 2, 2), (3, 3, 2), (3, 4, 1), (3, 6, 0), (4, 6, 1))
  goal = Goal { wines: List.filled_by(2 * pairs, wine => wine) }
  lots = final_lots(plan_for(paired_cellar(pairs, small), goal))
  expect lots.count(lot => lot == "380 Blend") == blends
  expect lots.count(lot => lot.starts_with("190 Wine")) == 2 * (pairs - blends)
}

test "topping up a blend with one of its wines is given up too, if it can be" {
  var cellar = two_pairs([
    (100, aging(0, 40)), (100, aging(1, 50)), (10, aging(0, 10)), (92, :unwashed),
    (300, settling(2, 200)), (250, settling(3, 200)), (390, :clean),
  ])
  cellar.apply(to_age(0, 1, 40))
  expect final_lots(plan_for(cellar, both_pairs))
    == ["95 Saperavi", "10 Rkatsiteli", "90 White", "285 Red"]
}

// Each wine comes to 190 L, and only blends 5 and 6 can both be made of whole wines.
fn has_room_singly_or_in_pairs(cellar: Cellar) -> Bool {
  sizes = cellar.vessels.filter(it => it.is_free()).map(it => it.capacity)
  pairs = if cellar.is_permitted(5) and cellar.is_permitted(6) { 2 } else { 1 }
  sizes.count(size => size <= 200) + 2 * min(pairs, sizes.count(size => 380 <= size <= 400)) >= 5
}

// The blends that are ever in a vessel. These cellars begin with none.
fn blends_poured(plan: Plan) -> List<Int> {
  [5, 6, 7, 8].filter(blend => {
    plan.states.any(state => state.vessels.any(vessel => vessel.liters_of(blend) > 0))
  })
}

fn permitting(take cellar: Cellar, blends: [Int]) -> Cellar {
  for blend in 5..=8 { cellar.set_permitted(blend, blends.has(blend)) }
  cellar
}

test "with any one of a sequence's blends withdrawn, the rest lead to no sequence" (seed: u32) {
  set_time_limit(120s)
  var rng = random.new(seed)
  cellar = drawn.blending_cellar(edit rng)
  goal = Goal { wines: [0, 1, 2, 3, 4] }
  :found(plan) = search(cellar, goal) else {
    expect not has_room_singly_or_in_pairs(cellar)
    return
  }

  made = blends_poured(plan)
  for blend in made {
    is_needed = search(permitting(cellar, made.filter(it => it != blend)), goal) is :stuck(_)
    expect is_needed
  }
}

// The liters that are bottled and that are blended, once every step has been marked as done. No
// wine here has any sediment.
fn outcome(cellar: Cellar, allowed: [Amount] = []) -> (Int, Int)? {
  sediment = Map.of(cellar.vessels_where(_ => true), id => (id, 0))
  goal = Goal { wines: cellar.wine_ids(), sediment, allowances: allowing(allowed) }
  :found(plan) = search(cellar, goal) else return none

  book = book_after(plan, goal)
  (Allowances.used(cellar, book.cellar).total(), blended_in(book.cellar) - blended_in(cellar))
}

fn blended_in(cellar: Cellar) -> Int { cellar.wines.sum(wine => Int(wine.account.blended_in)) }

// Wines 0 and 1 may be blended, and the vessels that they settle in are too large to age them.
fn pair(first: Liters, second: Liters, others: [(Liters, Contents)]) -> Cellar {
  settled: List<(Liters, Contents)> = [(9000, settling(0, first)), (9000, settling(1, second))]
  two_pairs(settled + others)
}

// Tries every way to give each free vessel to the first wine, to the second, to their blend or to
// none.
fn fewest_blended_without_reuse(cellar: Cellar) -> Int? {
  free = cellar.vessels.filter(it => it.is_free())
  (first, second) = (cellar.vessels[0].liters(), cellar.vessels[1].liters())
  var amounts = List<Int>()
  for choice in 0..4.pow(free.size) {
    var least = [0, 0, 0, 0], most = [0, 0, 0, 0]
    for i, vessel in free {
      least[choice / 4.pow(i) % 4] += vessel.least(cellar.level)
      most[choice / 4.pow(i) % 4] += vessel.capacity
    }

    blended = max(max(first - most[0], 0) + max(second - most[1], 0), least[2])
    to_spare = first + second - least[0] - least[1]
    if least[0] <= first and least[1] <= second and blended <= min(most[2], to_spare) {
      amounts.push(blended)
    }
  }

  amounts.min()
}

test "a sequence blends no more liters than brute force does" (seed: u32) {
  set_time_limit(120s)
  var rng = random.new(seed)
  (first, second, jar) = (100 + rng.below(500), 100 + rng.below(500), 5 + rng.below(46))
  over = rng.below(jar + 1)
  var spares: List<Liters> = [first, second, jar, first + second + jar]
  for _ in 0..rng.below(3) { spares.push(5 + rng.below([50, 1000][rng.below(2)])) }
  if rng.below(3) == 0 { _ = spares.remove(rng.below(3)) }
  rng.shuffle(edit spares)

  free = spares.map(it => (it, if rng.below(3) == 0 { Contents.unwashed } else { Contents.clean }))
  var cellar = pair(first + over, second + jar - over, free)
  cellar.set_level([90, 95, 98, 100][rng.below(4)])
  fewest = fewest_blended_without_reuse(cellar) else panic("one qvevri holds them both")
  expect outcome(cellar) is some((0, blended)) and blended <= fewest
}

test "bottling the fewest liters comes before blending the fewest, and that before saving pours" {
  (large, expected) = each((1305, (0, 1305)), (1300, (5, 20)))
  var cellar = pair(505, 800, clean([490, 790, 20, large]))
  cellar.set_level(100)
  expect outcome(cellar, allowed: [5]) == expected
}

test "a wine gives up more than its remainder if the shared jar would be low without it" {
  expect outcome(pair(492, 793, clean([490, 790, 20, 1300]))) == (0, 19)
}

test "the remainders are blended even if one wine ends in the vessel that the other has left" {
  settled: List<(Liters, Contents)> = [(790, settling(0, 500)), (950, settling(1, 800))]
  expect outcome(two_pairs(settled + clean([490, 20, 1300]))) == (0, 20)
}

test "wine that's aging gives a low vessel of another wine only what it lacks" {
  cellar = two_pairs([(100, aging(0, 90)), (600, aging(1, 600)), (700, :clean)])
  expect outcome(cellar) == (0, 95)
}

test "a blend that's low is topped up, and takes no more of its wine than it needs" {
  var cellar = two_pairs([
    (300, aging(0, 130)), (130, aging(1, 130)), (900, settling(0, 500)), (480, :clean),
    (780, :clean),
  ])
  cellar.apply(to_age(1, 0, 130))
  expect outcome(cellar) == (0, 25)
}

test "where either of two blends would do, the one with fewer liters is made" {
  (small, large) = each((1, 2), (2, 1))
  settled: List<(Liters, Contents)> = [
    (9000, settling(0, 500)),
    (9000, settling(small, 100)),
    (9000, settling(large, 777)),
  ]
  var cellar =
    cellar_of(settled + [(600, :unwashed), (777, :unwashed), (1277, :clean), (100, :clean)])
  cellar.set_level(100)
  for other in [1, 2] { cellar.add_blend("With {other}", :gold, 0, other) }
  expect outcome(cellar) == (0, 600)
}

test "a second blend isn't made to save liters of one that would do alone" {
  settled: List<(Liters, Contents)> = [(9000, settling(2, 490)), (9000, settling(3, 333))]
  var cellar = pair(500, 800, settled + clean([490, 790, 20, 1300, 333, 823]))
  cellar.set_level(100)
  expect outcome(cellar) == (0, 1300)
}

test "a few liters are blended beside wines that have to take turns" {
  full = List.filled_by(4, at => (Liters(150 + 50 * at), settling(at + 2, 150 + 50 * at)))
  settled: List<(Liters, Contents)> = [(9000, settling(0, 1500)), (9000, settling(1, 2800))]
  var cellar =
    cellar_of(settled + full + clean([1493, 2794, 13, 4300]), wines: ["A", "B", "C", "D", "E", "F"])
  cellar.add_blend("Both", :gold, 0, 1)
  cellar.set_level(100)
  expect outcome(cellar) == (0, 13)
}

test "with blends in its vessels already, an untidy cellar's sequence can be worked to its end" (
  seed: u32,
) {
  set_time_limit(120s)
  var rng = random.new(seed)
  var cellar = drawn.untidy_cellar(edit rng)
  for blend in cellar.permitted_blends() {
    capacity = 1 + rng.below(60)
    id = cellar.add_vessel("Blended", :qvevri, capacity)
    cellar.harvest(blend, id, capacity - rng.below(capacity) / 3)
    for _ in 0..1 + rng.below(2) { cellar.apply(:advance(id)) }
  }

  allowed = if rng.below(2) == 0 { drawn.allowances(6, edit rng) } else { List<Amount>() }
  (bottled, _) = outcome(cellar, allowed: allowed) else return
  expect bottled <= allowed.sum(liters => Int(liters))
}
