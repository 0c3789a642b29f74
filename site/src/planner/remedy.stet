// When no sequence is found, looks for small changes after which one is.
import ../rules/allowances { Allowances }
import ../rules/cellar { Cellar }
import ../rules/request { Goal }
import ../rules/vessel { FillLevel, Liters }
import ../rules/wine { WineId }
import ./offer { least_allowances }
import ./search { is_easily_solved }

const level_drops = [1, 2, 3, 5, 10]
const jar_sizes: List<Liters> = [5, 10, 20, 50]

// This is every choice of wines to leave out, for up to seven of them. With more there are too
// many to try, so the rest are built up a wine at a time, from this many of the best so far.
const max_choices = 128
const choices_to_build_on = 6

pub type Remedy =
  | lower_level(FillLevel)
  | leave_out(List<WineId>)
  | bottle(Allowances)
  | add_jar(Liters)

pub fn remedies(cellar: Cellar, goal: Goal) -> List<Remedy> {
  var found = List<Remedy>()
  levels = level_drops.filter_map(drop => FillLevel.of(cellar.level - drop))
  if levels.first_where(it => works_at(copy cellar, goal, it)) is some(level) {
    found.push(:lower_level(level))
  }

  singles = goal.wines.filter(wine => works_without(cellar, copy goal, [wine]))
  for wine in singles { found.push(:leave_out([wine])) }
  if singles.is_empty() and several_to_leave(cellar, goal) is some(wines) {
    found.push(:leave_out(wines))
  }

  if least_allowances(cellar, goal) is some(least) { found.push(:bottle(least)) }

  if jar_sizes.first_where(it => works_with_jar(copy cellar, goal, it)) is some(size) {
    found.push(:add_jar(size))
  }

  found
}

// The wines, of those that it's enough to leave out, that leave the fewest liters settling.
fn several_to_leave(cellar: Cellar, goal: Goal) -> List<WineId>? {
  var choices: List<List<WineId>> = [[]]
  var is_every_choice = true
  for wine in goal.wines {
    choices.append(choices.map(wines => wines + [wine]))
    choices.sort_by(wines => settling_liters(cellar, wines))
    if choices.size > max_choices { is_every_choice = false }
    choices.truncate(max_choices)
  }

  for wines in choices {
    if wines.size > 1 and works_without(cellar, copy goal, wines) { return wines }
  }

  if is_every_choice { none } else { built_up(cellar, goal) }
}

// Starts with every wine left out, and takes them back for as long as there's a sequence.
fn built_up(cellar: Cellar, goal: Goal) -> List<WineId>? {
  var latest: List<List<WineId>> = [goal.wines]
  var working = latest.filter(wines => works_without(cellar, copy goal, wines))
  while not latest.is_empty() {
    var next = latest.flat_map(wines => wines.map(back => wines.filter(wine => wine != back)))
    next.sort_by(wines => settling_liters(cellar, wines))
    latest = []
    var tried = Set<List<WineId>>()
    for wines in next {
      if latest.size == choices_to_build_on { break }
      if tried.add(wines) and works_without(cellar, copy goal, wines) { latest.push(wines) }
    }

    working.extend(latest)
  }

  working.min_by(wines => settling_liters(cellar, wines))
}

fn settling_liters(cellar: Cellar, wines: [WineId]) -> Int {
  cellar.vessels_with(wines, :settling).sum(id => cellar.vessels[id].liters())
}

fn works_at(take cellar: Cellar, goal: Goal, level: FillLevel) -> Bool {
  cellar.set_level(level)
  is_easily_solved(cellar, goal)
}

fn works_without(cellar: Cellar, take goal: Goal, wines: [WineId]) -> Bool {
  goal.wines.retain(wine => not wines.has(wine))

  // Leaving out every wine is no help, unless there's other work that they hold up.
  (not goal.wines.is_empty() or not cellar.low_vessels().is_empty())
    and is_easily_solved(cellar, goal)
}

fn works_with_jar(take cellar: Cellar, goal: Goal, size: Liters) -> Bool {
  cellar.add_vessel("Spare", :jar, size)
  is_easily_solved(cellar, goal)
}
