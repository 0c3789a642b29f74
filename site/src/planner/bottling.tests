// How the search spends the allowances.
import random
import ../rules/act { Act }
import ../rules/book
import ../rules/cellar { Cellar }
import ../rules/helpers as setup { aging, allowing, cellar_of, settling, to_age, two_pairs }
import ../rules/plan { Plan }
import ../rules/request { Goal, Request, goal_for }
import ../rules/vessel { Amount, Contents, Liters }
import ./drawn
import ./helpers { book_after }
import ./search { search }

fn plan_within(cellar: Cellar, allowed: [Amount]) -> Plan? {
  goal = Goal { wines: [0, 1, 2, 3], allowances: allowing(allowed) }
  if search(cellar, goal) is :found(plan) { plan } else { none }
}

fn acts(cellar: Cellar, allowed: [Amount]) -> List<Act>? {
  plan_within(cellar, allowed).map(plan => plan.steps.flat_map(step => step.acts))
}

fn bottled(cellar: Cellar, allowed: [Amount]) -> List<Int>? {
  plan_within(cellar, allowed).map(plan => plan.end().wines.map(wine => Int(wine.account.bottled)))
}

fn cellar_with_surplus(others: [(Liters, Contents)]) -> Cellar {
  vessels: List<(Liters, Contents)> = [(600, settling(0, 500)), (400, :clean), (30, :clean)]
  cellar_of(vessels + others)
}

test "the fewest liters are bottled, even if more would save a pour" {
  expect acts(cellar_with_surplus([]), [44, 100]) is none
  expect acts(cellar_with_surplus([]), [each(45, 100, 20_000)])
    == [to_age(0, 1, 400), to_age(0, 2, 30), :remove(0, 45, :bottles), :remove(0, 25, :sediment)]
  expect bottled(cellar_with_surplus([(50, :unwashed)]), [100]) == [0, 0, 0]
}

test "a wine that may be bottled leaves the jar to one that may not" {
  cellar = cellar_with_surplus([(900, settling(1, 660))])
  expect bottled(cellar, [100, 100]) == [45, 27, 0]
  expect bottled(cellar, [100, 0]) == [75, 0, 0]
}

test "a low qvevri is topped up from a jar, and the rest of the jar is bottled" {
  cellar = cellar_of([(400, aging(0, 375)), (30, aging(0, 30))])
  expect acts(cellar, [60]) == [to_age(1, 0, 25), :remove(1, 5, :bottles)]
}

test "a whole wine is bottled if it has nowhere to go" {
  expect acts(cellar_of([(600, settling(0, 500))]), [475])
    == [:remove(0, 475, :bottles), :remove(0, 25, :sediment)]
}

test "a wine that's neither ticked nor low isn't bottled, whatever its allowance" {
  cellar = cellar_of([(600, settling(0, 400)), (390, aging(1, 390))])
  goal = Goal { wines: [0], allowances: allowing([0, 1000]) }
  expect search(cellar, goal) == :stuck([0])
}

test "wines are kept apart before liters are saved" {
  cellar = two_pairs([
    (500, settling(0, 200)), (450, settling(1, 200)), (390, :clean), (180, :clean), (180, :clean),
  ])
  expect bottled(cellar, [10, 10]) == [10, 10, 0, 0, 0, 0]
  expect bottled(cellar, [10, 0]) == [0, 0, 0, 0, 0, 0]
}

test "a blend's wines are bottled before they meet, and it can't use their allowances afterward" {
  var cellar = two_pairs([(400, aging(0, 100)), (500, aging(1, 320))])
  expect acts(cellar, [20, 0]) == [:remove(0, 20, :bottles), to_age(1, 0, 320)]
  expect bottled(cellar, [15, 5]) == [15, 5, 0, 0, 0, 0]
  expect bottled(cellar, [0, 0, 0, 0, 20]) is none

  cellar.apply(to_age(0, 1, 100))
  expect bottled(cellar, [1000, 1000]) is none
  expect bottled(cellar, [0, 0, 0, 0, 20]) == [0, 0, 0, 0, 20, 0]
}

test "where either of two blends would do, the one that bottles less is made" {
  (first, second) = each((0, 2), (2, 0))
  cellar = two_pairs([
    (1000, settling(first, 200)), (1000, settling(first + 1, 200)), (1000, settling(second, 210)),
    (1000, settling(second + 1, 210)), (375, :clean), (400, :clean), (185, :clean), (185, :clean),
  ])
  expect bottled(cellar, [20, 20, 20, 20])?.sum() == 10
}

// Tries every way to give the vessels that are free, or hold its own aging wine, to each wine.
fn fewest_bottled_without_reuse(cellar: Cellar, allowed: [Amount]) -> Int? {
  usable = cellar.vessels.filter(it => it.is_free() or it.is_at(:aging))
  var totals = List<Int>()
  for choice in 0..4.pow(usable.size) {
    surpluses = [0, 1, 2].filter_map(wine => {
      var least = 0, most = 0
      for i, vessel in usable {
        if choice / 4.pow(i) % 4 != wine { continue }
        if vessel.liters_of(wine) != vessel.liters() { return none }
        least += vessel.least(cellar.level)
        most += vessel.capacity
      }

      own = cellar.vessels.filter(it => it.liters_of(wine) > 0)
      liters = own.sum(it => it.liters() - if it.is_at(:settling) { it.liters() / 20 } else { 0 })
      is_listed = own.any(it => it.is_at(:settling) or it.is_low(cellar.level))
      surplus = max(liters - most, 0)
      if least <= liters and surplus <= if is_listed { allowed[wine] } else { 0 } {
        some(surplus)
      } else {
        none
      }
    })

    if surpluses.size == 3 { totals.push(surpluses.sum()) }
  }

  totals.min()
}

test "the search bottles no more than brute force does" (seed: u32) {
  set_time_limit(120s)
  var rng = random.new(seed)
  cellar = drawn.family_cellar(edit rng)
  allowed = drawn.allowances(3, edit rng)
  fewest = fewest_bottled_without_reuse(cellar, allowed) else return
  expect bottled(cellar, allowed) is some(liters) and liters.sum() <= fewest
}

test "a sequence can be worked to its end, and spends just what it bottles" (seed: u32) {
  set_time_limit(120s)
  var rng = random.new(seed)
  cellar = if seed % 2 == 0 { drawn.family_cellar(edit rng) } else { drawn.untidy_cellar(edit rng) }
  allowed = drawn.allowances(3, edit rng)
  goal = goal_for(cellar, Request { allowances: allowing(allowed) })
  :found(plan) = search(cellar, goal) else return

  book = book_after(plan, goal)
  for id, wine in book.cellar.wines {
    expect wine.account.bottled + book.request.allowances.for_wine(id) == (allowed.get(id) else 0)
  }

  sediment = cellar.vessels.filter(it => it.is_at(:settling)).sum(it => it.liters() / 20)
  expect book.cellar.wines.sum(wine => wine.account.sediment) == sediment
}
