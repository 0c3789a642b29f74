import ./act { Act, Pour }
import ./helpers { aging, cellar_of, fermenting, settling, to_age }
import ./vessel { Contents }

// The sequence was found for wine 0, and is tried again with `contents` in the vessel that had it.
fn is_shown(acts: [Act], contents: Contents) -> Bool {
  cellar = cellar_of([(1000, contents), (38, :clean)])
  Agenda { wines: [0], steps: [Step { acts }], aged_in_place: [0] }.plan(cellar, Allowances {})
    is not none
}

test "a saved sequence doesn't work on other wine that has come into its vessel" {
  racking: List<Act> = [to_age(0, 1, 38), :remove(0, 2, :sediment)]
  expect is_shown(racking, settling(0, 40))
  expect not is_shown(racking, settling(1, 40))
  expect not is_shown(racking, aging(1, 1000))
  expect not is_shown([to_age(0, 1, 38)], settling(1, 38))
  expect not is_shown(
    [:pour(Pour { from: 0, to: 1, liters: 38, stage: :settling })],
    fermenting(1, 40),
  )
}

test "wine that was aged by hand on its sediment can still be racked off it" {
  acts: List<Act> = [to_age(0, 1, 38), :remove(0, 2, :sediment)]
  var agenda = Agenda { wines: [0], steps: [Step { acts }] }
  cellar = cellar_of([(1000, aging(0, 40)), (38, :clean)])
  expect agenda.plan(cellar, Allowances {}) is none
  agenda.note_work_by_hand([:advance(0)])
  expect agenda.plan(cellar, Allowances {}) is not none
}
