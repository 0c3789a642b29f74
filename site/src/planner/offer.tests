import random
import ../rules/helpers as setup { aging, cellar_of, settling }
import ../rules/request { Request, goal_for }
import ./drawn
import ./helpers { plan_for }
import ./search { search }

// Held to the amounts on offer, the beam misses the routes of 6 and 109. Those of 82 and 132 bottle
// nothing, though the first beams miss them. Those of 64 and 129 bottle a single liter.
test "at full size, bottling is offered only for a sequence that needs it, and leads to one" {
  set_time_limit(120s)
  seed = each(6, 109, 82, 132, 64, 129)
  var rng = random.new(seed), goal = Goal { wines: [0, 1, 2, 3, 4, 5] }
  cellar = drawn.full_size_cellar(edit rng)
  expect (search(cellar, goal) is :found(_)) == (seed is 82 | 132)
  if seed is 82 | 132 { return }

  goal.allowances = least_allowances(cellar, goal) else panic("no bottling is offered")
  expect Allowances.used(cellar, plan_for(cellar, goal).end()).total() > 0
}

// These are two of 3,000 drawn cellars. Every beam that may bottle nothing misses their sequences.
fn found_only_by_bottling(which: Int) -> Cellar {
  wines: List<Text> = ["A", "B", "C", "D"]
  if which == 0 {
    return cellar_of(
      [
        (350, aging(0, 261)), (540, settling(1, 540)), (590, settling(2, 458)),
        (350, settling(3, 332)), (110, settling(3, 110)), (230, aging(1, 176)),
        (210, settling(3, 161)), (350, :clean), (50, :unwashed), (24, :unwashed), (50, :clean),
        (12, :clean),
      ],
      wines: wines,
    )
  }

  var cellar = cellar_of(
    [
      (250, settling(0, 250)), (590, aging(1, 590)), (240, settling(2, 179)),
      (370, settling(3, 254)),
      (190, aging(1, 190)), (240, settling(0, 240)), (230, settling(0, 169)), (520, :clean),
      (430, :clean), (13, :clean), (14, :unwashed), (43, :unwashed), (29, :clean), (25, :unwashed),
    ],
    wines: wines,
  )
  cellar.set_level(85)
  cellar
}

test "a sequence that only a bottling search finds is shown at once, in place of any blend" {
  set_time_limit(120s)
  var cellar = found_only_by_bottling(each(0, 1))
  if each(false, true) { cellar.add_blend("Both", :gold, 2, 3) }
  expect plan_for(cellar, goal_for(cellar, Request {})).blends().is_empty()
}
