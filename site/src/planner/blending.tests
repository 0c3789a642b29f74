// How many liters a sequence turns into a blend.
import random
import ../rules/allowances { Allowances }
import ../rules/book
import ../rules/cellar { Cellar }
import ../rules/helpers as setup { aging, allowing, cellar_of, clean, settling, to_age, two_pairs }
import ../rules/vessel { Amount, Contents, Liters }
import ./drawn
import ./helpers { book_after }
import ./route { Goal }
import ./search { search }

// The liters that are bottled and that are blended, once every step has been marked as done. No
// wine here has any sediment.
fn outcome(cellar: Cellar, allowed: [Amount] = []) -> (Int, Int)? {
  sediment = Map.of(cellar.vessels_where(_ => true), id => (id, 0))
  goal = Goal { wines: cellar.wine_ids(), sediment, allowances: allowing(allowed) }
  :found(plan) = search(cellar, goal) else return none

  book = book_after(plan, goal)
  (Allowances.used(cellar, book.cellar).total(), blended_in(book.cellar) - blended_in(cellar))
}

fn blended_in(cellar: Cellar) -> Int { cellar.wines.sum(wine => Int(wine.account.blended_in)) }

// Wines 0 and 1 may be blended, and the vessels that they settle in are too large to age them.
fn pair(first: Liters, second: Liters, others: [(Liters, Contents)]) -> Cellar {
  settled: List<(Liters, Contents)> = [(9000, settling(0, first)), (9000, settling(1, second))]
  two_pairs(settled + others)
}

// Tries every way to give each free vessel to the first wine, to the second, to their blend or to
// none.
fn fewest_without_reuse(cellar: Cellar) -> Int? {
  free = cellar.vessels.filter(it => it.is_free())
  (first, second) = (cellar.vessels[0].liters(), cellar.vessels[1].liters())
  var amounts = List<Int>()
  for choice in 0..4.pow(free.size) {
    var least = [0, 0, 0, 0], most = [0, 0, 0, 0]
    for i, vessel in free {
      least[choice / 4.pow(i) % 4] += vessel.least(cellar.level)
      most[choice / 4.pow(i) % 4] += vessel.capacity
    }

    blended = max(max(first - most[0], 0) + max(second - most[1], 0), least[2])
    to_spare = first + second - least[0] - least[1]
    if least[0] <= first and least[1] <= second and blended <= min(most[2], to_spare) {
      amounts.push(blended)
    }
  }

  amounts.min()
}

test "a sequence blends no more liters than brute force does" (seed: u32) {
  set_time_limit(120s)
  var rng = random.new(seed)
  (first, second, jar) = (100 + rng.below(500), 100 + rng.below(500), 5 + rng.below(46))
  over = rng.below(jar + 1)
  var spares: List<Liters> = [first, second, jar, first + second + jar]
  for _ in 0..rng.below(3) { spares.push(5 + rng.below([50, 1000][rng.below(2)])) }
  if rng.below(3) == 0 { _ = spares.remove(rng.below(3)) }
  rng.shuffle(edit spares)

  free = spares.map(it => (it, if rng.below(3) == 0 { Contents.unwashed } else { Contents.clean }))
  var cellar = pair(first + over, second + jar - over, free)
  cellar.set_level([90, 95, 98, 100][rng.below(4)])
  fewest = fewest_without_reuse(cellar) else panic("one qvevri holds them both")
  expect outcome(cellar) is some((0, blended)) and blended <= fewest
}

test "bottling the fewest liters comes before blending the fewest, and that before saving pours" {
  (large, expected) = each((1305, (0, 1305)), (1300, (5, 20)))
  var cellar = pair(505, 800, clean([490, 790, 20, large]))
  cellar.set_level(100)
  expect outcome(cellar, allowed: [5]) == expected
}

test "a wine gives up more than its remainder if the shared jar would be low without it" {
  expect outcome(pair(492, 793, clean([490, 790, 20, 1300]))) == (0, 19)
}

test "the remainders are blended even if one wine ends in the vessel that the other has left" {
  settled: List<(Liters, Contents)> = [(790, settling(0, 500)), (950, settling(1, 800))]
  expect outcome(two_pairs(settled + clean([490, 20, 1300]))) == (0, 20)
}

test "wine that's aging gives a low vessel of another wine only what it lacks" {
  cellar = two_pairs([(100, aging(0, 90)), (600, aging(1, 600)), (700, :clean)])
  expect outcome(cellar) == (0, 95)
}

test "a blend that's low is topped up, and takes no more of its wine than it needs" {
  var cellar = two_pairs([
    (300, aging(0, 130)), (130, aging(1, 130)), (900, settling(0, 500)), (480, :clean),
    (780, :clean),
  ])
  cellar.apply(to_age(1, 0, 130))
  expect outcome(cellar) == (0, 25)
}

test "where either of two blends would do, the one with fewer liters is made" {
  (small, large) = each((1, 2), (2, 1))
  settled: List<(Liters, Contents)> = [
    (9000, settling(0, 500)),
    (9000, settling(small, 100)),
    (9000, settling(large, 777)),
  ]
  var cellar =
    cellar_of(settled + [(600, :unwashed), (777, :unwashed), (1277, :clean), (100, :clean)])
  cellar.set_level(100)
  for other in [1, 2] { cellar.add_blend("With {other}", :gold, 0, other) }
  expect outcome(cellar) == (0, 600)
}

test "a second blend isn't made to save liters of one that would do alone" {
  settled: List<(Liters, Contents)> = [(9000, settling(2, 490)), (9000, settling(3, 333))]
  var cellar = pair(500, 800, settled + clean([490, 790, 20, 1300, 333, 823]))
  cellar.set_level(100)
  expect outcome(cellar) == (0, 1300)
}

test "a few liters are blended beside wines that have to take turns" {
  full = List.filled_by(4, at => (Liters(150 + 50 * at), settling(at + 2, 150 + 50 * at)))
  settled: List<(Liters, Contents)> = [(9000, settling(0, 1500)), (9000, settling(1, 2800))]
  var cellar =
    cellar_of(settled + full + clean([1493, 2794, 13, 4300]), wines: ["A", "B", "C", "D", "E", "F"])
  cellar.add_blend("Both", :gold, 0, 1)
  cellar.set_level(100)
  expect outcome(cellar) == (0, 13)
}

test "with blends in its vessels already, an untidy cellar's sequence can be worked to its end" (
  seed: u32,
) {
  set_time_limit(120s)
  var rng = random.new(seed)
  var cellar = drawn.untidy_cellar(edit rng)
  for blend in cellar.permitted_blends() {
    capacity = 1 + rng.below(60)
    id = cellar.add_vessel("Blended", :qvevri, capacity)
    cellar.harvest(blend, id, capacity - rng.below(capacity) / 3)
    for _ in 0..1 + rng.below(2) { cellar.apply(:advance(id)) }
  }

  allowed = if rng.below(2) == 0 { drawn.allowances(6, edit rng) } else { List<Amount>() }
  (bottled, _) = outcome(cellar, allowed: allowed) else return
  expect bottled <= allowed.sum(liters => Int(liters))
}
