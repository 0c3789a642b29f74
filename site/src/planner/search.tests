// The sequences and the dead ends that the search comes to. Blends, bottling and taking turns each
// have a file of their own.
import random
import ../rules/helpers as setup { aging, cellar_of, settling, to_age }
import ../rules/request { goal_for }
import ../rules/vessel { Contents, Liters }
import ./beam { plain_beams }
import ./drawn
import ./helpers { all_wines, book_after, books_along, final_liters, plan_for }

test "a cellar that's in order needs no steps" {
  expect plan_for(cellar_of([])).steps.is_empty()
  expect plan_for(cellar_of([(100, aging(0, 95)), (96, :clean)])).steps.is_empty()
}

test "one wine moves out so that another can move in" {
  plan = plan_for(cellar_of([(900, settling(2, 780)), (750, settling(1, 500)), (480, :unwashed)]))
  expect plan.steps.map(step => step.acts) == [
    [:wash(2)],
    [to_age(1, 2, 475), :remove(1, 25, :sediment)],
    [:wash(1)],
    [to_age(0, 1, 741), :remove(0, 39, :sediment)],
  ]
}

test "a wine that fits only its own qvevri waits elsewhere while that's washed" {
  plan = plan_for(cellar_of([(300, settling(0, 300)), (900, :clean)]))
  expect plan.steps.size == 3 and final_liters(plan) == [285, 0]
}

test "aging wine gives up its qvevri when another wine needs it" {
  cellar = cellar_of([(400, settling(0, 315)), (300, aging(1, 286)), (290, :clean)])
  expect final_liters(plan_for(cellar)) == [0, 300, 286]
}

test "two vessels of one wine fill a qvevri together" {
  cellar = cellar_of([(400, settling(0, 300)), (350, settling(0, 300)), (600, :clean)])
  expect final_liters(plan_for(cellar)) == [0, 0, 570]
}

test "a remainder goes into as many jars as it takes" {
  jars: List<Liters> = [3, 3, 5, 15, 20, 20, 30, 40, 40, 50, 50, 50]
  qvevri: List<(Liters, Contents)> = [(2000, settling(0, 1350)), (980, :clean)]
  plan = plan_for(cellar_of(qvevri + jars.map(capacity => (capacity, Contents.clean))))
  expect plan.steps.size == 1 and final_liters(plan).sum() == 1283
}

test "a clean qvevri is chosen over one that needs a wash" {
  cellar = cellar_of([(400, settling(0, 300)), (290, :unwashed), (295, :clean)])
  expect final_liters(plan_for(cellar)) == [0, 0, 285]
}

test "the family's estimate of the sediment is used, and a wine that's left out stays put" {
  cellar =
    cellar_of([(400, settling(0, 300)), (290, :clean), (250, :clean), (350, settling(1, 300))])
  goal = Goal { wines: [0], sediment: Map.of([0], id => (id, 55)) }
  expect final_liters(plan_for(cellar, goal)) == [0, 0, 245, 300]
}

test "a search that fails names the vessel that it couldn't put right" {
  cellar = cellar_of([(400, settling(0, 300)), (290, :clean), (100, aging(1, 50))])
  expect search(cellar, all_wines) == :stuck([2])
}

test "a search that fails names the vessel that the wine is in today, not one that it tried" {
  cellar = cellar_of([(300, settling(0, 100)), (400, settling(1, 305)), (200, :clean)])
  expect search(cellar, all_wines) == :stuck([0])
}

// Tries every way to give the free vessels to the three wines, with no vessel used twice.
fn has_direct_answer(cellar: Cellar) -> Bool {
  free = cellar.vessels.filter(vessel => vessel.is_free())
  for choice in 0..4.pow(free.size) {
    fits = [0, 1, 2].all(wine => {
      own = cellar.vessels.filter(vessel => vessel.liters_of(wine) > 0)
      var homes = own.filter(vessel => vessel.is_at(:aging))
      for i, vessel in free {
        if choice / 4.pow(i) % 4 == wine { homes.push(vessel) }
      }

      racked = own.filter(it => it.is_at(:settling)).sum(it => it.liters() - it.liters() / 20)
      liters = racked + homes.sum(it => it.liters())
      homes.sum(it => it.least(cellar.level)) <= liters <= homes.sum(it => it.capacity)
    })

    if fits { return true }
  }

  false
}

test "the search solves whatever brute force does, and takes out only the sediment" (seed: u32) {
  set_time_limit(120s)
  var rng = random.new(seed)
  cellar = drawn.sized_cellar(5, 2, edit rng)
  :found(plan) = search(cellar, all_wines) else {
    expect not has_direct_answer(cellar)
    return
  }

  sediment = cellar.vessels.filter(it => it.is_at(:settling)).sum(it => it.liters() / 20)
  expect final_liters(plan).sum() == cellar.vessels.sum(it => it.liters()) - sediment
  for id, vessel in cellar.vessels {
    if vessel.is_at(:fermenting) { expect plan.states.all(state => state.vessels[id] == vessel) }
  }
}

test "a cellar of 24 qvevri and 10 jars is solved" {
  set_time_limit(120s)
  var rng = random.new(1)
  expect search(drawn.sized_cellar(24, 10, edit rng), all_wines) is :found(_)
}

test "in an untidy cellar, a sequence can be worked to its end and books its sediment" (seed: u32) {
  set_time_limit(120s)
  var rng = random.new(seed)
  cellar = drawn.untidy_cellar(edit rng)
  goal = drawn.untidy_goal(cellar, edit rng)
  :found(plan) = search(cellar, goal) else return

  book = book_after(plan, goal)
  var sediment = 0
  for id, vessel in cellar.vessels {
    if vessel.is_at(:settling) and goal.wines.any(wine => vessel.liters_of(wine) > 0) {
      sediment += goal.sediment.get(id) else (vessel.liters() * 5 / 100)
    }
  }

  expect book.cellar.wines.sum(wine => wine.account.sediment) == sediment
  expect book.cellar.vessels.sum(it => it.liters())
    == cellar.vessels.sum(it => it.liters()) - sediment
}

test "after any step, a new search expects just the sediment that's still to come" (seed: u32) {
  set_time_limit(120s)
  var rng = random.new(seed)
  cellar = drawn.cramped_cellar(edit rng)
  goal = drawn.untidy_goal(cellar, edit rng)
  :found(plan) = search(cellar, goal) else return

  for done, book in books_along(plan, goal) {
    to_come = plan.steps[done..].flat_map(it => it.acts).filter(act => act is :remove(_, _, _))
    afresh = Route(book.cellar, goal_for(book.cellar, book.request))
    expect afresh.waiting.sum(it => it.sediment) == to_come.sum(act => act.liters())
  }
}

fn wines_in(cellar: Cellar, vessels: [VesselId]) -> List<Text> {
  vessels.map(id => cellar.wine_name_in(id)).sorted()
}

test "a dead end names vessels that need work today, and hold the wines left over" (seed: u32) {
  set_time_limit(120s)
  var rng = random.new(seed)
  cellar = if seed % 4 == 0 {
    drawn.untidy_cellar(edit rng)
  } else {
    drawn.cramped_cellar(edit rng)
  }

  goal = drawn.untidy_goal(cellar, edit rng)
  :stuck(named) = search(cellar, goal) else return

  start = Route(cellar, goal)
  closest = closest_route(start, plain_beams)
  expect named.all(id => start.problems().has(id) and named.count(other => other == id) == 1)

  (today, left_over) = (wines_in(cellar, named), wines_in(closest.cellar, closest.problems()))
  expect today.all(wine => left_over.has(wine)) and left_over.all(wine => today.has(wine))
}

fn has_sequence(seed: u32) -> Bool {
  var rng = random.new(seed)
  cellar = match seed % 4 {
    _ if seed % 50 == 2 => drawn.full_size_cellar(edit rng)
    0 => drawn.untidy_cellar(edit rng)
    1 => drawn.cramped_cellar(edit rng)
    2 => drawn.sized_cellar(6, 3, edit rng)
    else => drawn.blending_cellar(edit rng)
  }

  search(cellar, Goal { wines: [0, 1, 2, 3, 4, 5] }) is :found(_)
}

// Each "y" is a seed that the planner solved before it let wines take turns.
test "of 200 drawn cellars, those that have always had a sequence still do" {
  set_time_limit(120s)
  (from, solved) = each(
    (0, "...y..yy....yy.y......y.y..yyyy.y.y...y.y..y..yy.."),
    (50, "y...yy.yy...yyy..yy...yy.yy.yyy..yy.....yy.y..y..y"),
    (100, "y.yyy.yy..y.y..yy.y....yy.yyy.....yy..y.y.yyy...y."),
    (150, "yy...y..yy...yy.y.y..y..y....y..yyy.y.y..yy..yy.yy"),
  )
  for at, mark in solved.bytes {
    if mark == 'y' { expect has_sequence(u32(from + at)) }
  }
}
